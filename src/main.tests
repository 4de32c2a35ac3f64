// A scene runs the real main on a simulated network and clock. These are about starting and
// stopping the server, and scenes/ has a file for each other subject.
import server/scenarios { checkpoint, send_sigterm }
import ./scenes/clients { connect, receive, time_since }
import ./scenes/pest { flood, gather_around_pest }
import ./scenes/setups { gather }

pub fn with_server(scenario: fn()) {
  scenarios.run(main, settings: ["--listen", "127.0.0.1:8090"], scenario)
}

test "a bad option or a busy address stops the server, and it says why" with scenarios {
  (arguments, code, reason) = each(
    ("", 2, "--listen"),
    ("--listen nonsense", 2, "HOST:PORT"),
    ("--listen 127.0.0.1:8090", 1, "in use"),
  )
  with_server(() => {
    ended = scenarios.run_command(arguments)
    expect ended.exit_code == code and ended.stdout == "" and ended.stderr.contains(reason)
  })
}

test "a shutdown doesn't wait for an idle player" with scenarios {
  with_server(() => {
    gather("oak", ["ann"])
    since = checkpoint()
    send_sigterm()
    expect since.exit_codes() == [0]
    expect checkpoint().at - since.at < 1000
    expect receive("ann") == "The server is shutting down. Goodbye.\n"
  })
}

test "a shutdown ends in time, although a player isn't reading" with scenarios {
  with_server(() => {
    ann = connect()
    joined = gather_around_pest(ann)
    flood(joined, 11s, 3m)
    since = checkpoint()
    send_sigterm()
    expect since.exit_codes() == [0] and time_since(since) <= 4s
  })
}
