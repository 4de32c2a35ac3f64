// Plays many games of the largest size at once, against the built server and over real sockets.
import exec
import net
import tasks
import unix
import server/listener
import ./built_server

const parties = 60
const lone_players = 200
const players = 5
const bundles = 40

// Plays one seat to the end, and returns the final accounts as that player was told them. Each
// party after the first `parties` is one person's, who fills it with computers.
fn play(port: net.Port, party: Int, player: Int) -> Text {
  socket = net.connect("127.0.0.1", port)
  var connection = listener.wrap_outgoing(socket.id(), 60s), accounts = ""
  connection.send("join party-{party} player-{player}\n")
  if party >= parties {
    for other in 1..players { connection.send("invite player-{other}\n") }
    connection.send("start\n")
  }

  loop {
    line = connection.read_line(1000).utf8_lossy()
    if line.starts_with("The year's luck") { return accounts }
    if line.starts_with("  player-") { accounts.add("{line}\n") }
    if reply_to(line, player) is some(reply) { connection.send("{reply}\n") }
  }
}

fn reply_to(line: Str, player: Int) -> Text? {
  if line.starts_with("player-{player} joins") and line.count(",") == players - 1 { return "start" }
  if line.strip_prefix("> Put on bundle ") is some(rest) {
    number = rest.cut(',').0.to_int() else panic("no number in: {line}")
    return "tie {number - 1} {1 + Random.below(number - 2)}"
  }

  if line.starts_with("> You have") and Random.below(2) == 0 { return "stop" }
  if line.starts_with(">") or line.starts_with("! The bear isn't wearing") {
    return "pluck {1 + Random.below(bundles)}"
  }

  if line.starts_with("!") or line.ends_with("out of time.") { panic("unexpected: {line}") }
  none
}

fn main() {
  (server, port) = built_server.start()
  endings = tasks.map_index(parties * players, i => play(port, i / players, i % players))
  for party in endings.chunks(players) {
    if party[0].lines().size != players { panic("someone has no score: {party[0]}") }
    if party.any(ending => ending != party[0]) { panic("players were told different scores") }
  }

  for ending in tasks.map_index(lone_players, i => play(port, parties + i, 0)) {
    if ending.lines().size != players { panic("a computer has no score: {ending}") }
  }

  // On Windows, :term is a kill.
  stopped = exec.stop(server, :term, 10s)
  if stopped is not :exited(0) and Process.system() is not :windows {
    panic("the server didn't stop cleanly")
  }
}
