// straw-bear --listen HOST:PORT
//
// Serves The Shedding Straw Bear to players who connect with a plain line-by-line client.

import cli
import net
import tasks
import server/listener
import ./bear
import ./computer
import ./connection
import ./game
import ./output
import ./seat_key
import ./story
import ./view
import ./village { Shared }
import ./timer

// Ties leave the rules only in the two texts that story_secrecy.stet covers, and in a computer's
// view. Those are made only by functions that claim whose seat they're for. The same goes for
// making a move.
claim never uses bear.Bear.ties_known_to except [
  story.overview,
  story.update,
  view.View.new,
  game.Game.play,
  game.Game.forfeit_turn,
]

claim never uses story.overview except [village.Party.look]
claim never uses story.update except [village.Village.publish]
claim never uses village.Party.look except [village.Village.obey]
claim never uses view.View.new except [computer.take_turn]
claim never uses game.Game.play except [village.Village.play, computer.take_turn]

// Nobody finds out what would fall by trying it on a copy of the bear.
claim never uses bear.Bear.pluck except [game.Game.play]
claim never uses bear.Bear.shake except [game.Game.play, game.Game.forfeit_turn]

// Only the timer makes a move for someone else, and only through the check that they're overdue,
// or are a computer.
claim never uses game.Game.forfeit_turn except [village.Village.hurry]
claim never uses village.Village.hurry except [timer.keep_time]
claim never uses computer.take_turn except [village.Village.play_computer]
claim never uses village.Village.play_computer except [timer.keep_time]

// Lines reach an outbox only through the two functions that the village's claims are about.
claim never uses output.Outbox.add_text except [village.Village.tell]
claim never uses output.Outbox.add_chatter except [village.Village.pass_on]

// Only talk and notices of who comes and goes are sent as chatter, which a slow reader may miss.
// Talk is passed on only by the function that claims whose it is, and who hears it.
claim never uses village.Village.pass_on except [village.Village.say, village.Village.announce]
claim never uses village.Village.say except [village.Village.obey]

claim never uses village.Village.announce except [
  village.Village.seat_player,
  village.Village.unseat,
  village.Village.rejoin,
]

// Keys and games, too, come only from functions with claims about them.
claim never uses seat_key.SeatKey.expose except [village.Village.give_key]
claim never uses village.Village.give_key except [village.Village.start]
claim never uses game.Game.new except [village.Village.start]

data Options is cli.Cli {
  listen: net.Address,  // where players connect
}

// The exit code is 2 for a bad option, and 1 for any other failure.
fn main() {
  Options { listen: address } = cli.read<Options>("straw-bear")
  with Shared = village.new() {
    has_listened = listener.serve(
      address.host,
      address.port,
      connection.options,
      port => Console.line("listening on {address.line_with_port(port)}"),
      accepted => connection.handle(edit accepted),
      connection.send_goodbye,
      background: timer.keep_time,
    )
    if not has_listened { tasks.quit(1) }
  }
}
