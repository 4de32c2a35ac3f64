// A pest floods Ann with notices and talk, while she isn't reading.
import net
import server/scenarios { Checkpoint, checkpoint }
import ./clients { may_start, receive, remark, send, type_in, wait_until }

// The party and all its players but Ann have the longest names.
pub const long_party = "a-very-long-name"
pub const pest = "a-long-long-pest"
pub const with_bots = "ann, {pest}, a-long-long-bot1 (computer), a-long-long-bot2 (computer)"

// Ann joins without reading, and then a pest who invites two computers. Returns when she did.
pub fn gather_around_pest(ann: net.Conn) -> Checkpoint {
  joined = checkpoint()
  type_in(ann, "join {long_party} ann\n")
  _ = send(pest, "join {long_party} {pest}\ninvite a-long-long-bot1\ninvite a-long-long-bot2")
  joined
}

// Every 10.1 seconds, the pest causes all the notices that he may, and talks if `lines` isn't 0.
// He hears every line of that.
pub fn flood(start: Checkpoint, from: Duration, until: Duration, lines: Int = 5) {
  bot = "a-long-long-bot3"
  typed = "say {remark}\n".repeat(lines) + "invite {bot}\ndismiss {bot}\n".repeat(20)
  notices = "{bot} joins {long_party}: {with_bots}, {bot} (computer).\n{may_start}{bot} leaves.\n"
  var time = from
  while time < until {
    wait_until(start, time)
    expect send(pest, typed) == "{pest} says: {remark}\n".repeat(lines) + notices.repeat(20)
    time += 10100ms
  }
}

// The pest hears that Ann has left at `time`, or up to a second later.
pub fn expect_ann_leaves(start: Checkpoint, time: Duration) {
  wait_until(start, time - 300ms)
  expect not receive(pest).contains("ann leaves.")
  wait_until(start, time + 800ms)
  expect receive(pest).contains("ann leaves.\n")
}
