test "the welcome and the help tell of computers" {
  expect welcome.contains("play alone") and welcome.contains("invite NAME")
  expect help.contains("\ninvite NAME ") and help.contains("\ndismiss NAME ")
}

expect help.contains("\nsay TEXT ")
