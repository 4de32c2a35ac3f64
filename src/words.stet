// What the server says to players outside a game.
import ./commands { max_name_size }
import ./game { doors, layer_worths, retie_points, street_charge }

pub const welcome = """
  THE SHEDDING STRAW BEAR, for three to five players.
  Type "join PARTY NAME" to play, or "rules" or "help".
  To play alone, join and then type "invite NAME" for each computer player.
  """

pub const help = """
  join PARTY NAME   join a party, or found one
  invite NAME       seat a computer player in your party
  dismiss NAME      remove a computer player from your party
  start             start a game, once your party has three to five players
  tie A, tie A B    put on the next bundle, tied to one or two earlier ones
  feel N            uncover the ties at a bundle, once in a turn
  pluck N           add a bundle to your handful, if you dare
  retie N           tighten a loose bundle, in place of plucking
  stop              keep your handful, and end your turn
  look              show the bear, the ties that you know, and the scores
  say TEXT          talk to everyone in your party
  leave             leave your party
  rejoin PARTY KEY  take your seat again, with the key that you got at the start
  rules, help, quit
  A name is a letter and then letters, digits or hyphens, up to {max_name_size} in all.
  """

pub const rules = """
  THE BEAR. A bundle stays on as long as some chain of ties connects it to the
  dancer. Ties hold both ways. You see only those that you made or uncovered.

  DRESSING. Your first two bundles are tied to the dancer for you. Then you take
  turns to add two more, secretly tying each to one or two earlier bundles.
  Bundles are worth {layer_worths[0]} in the innermost layer, and less further out.

  THE PARADE. The bear dances to {doors} doors, and you each have a turn at each.
  Once in your turn, you may feel a bundle to uncover its ties. You may either
    pluck bundles, as many as you dare, and then stop to keep them, or
    retie a loose bundle for {retie_points} points, which makes its loose knots yours.
  Every pluck after your first strains a random knot. If anything falls while
  you're plucking, you spill this turn's handful into the street too.

  KNOTS. Each dance, and the last one home, strains a quarter of the knots.
  A tight knot that's strained works loose, and a loose one snaps.

  THE BILL. Each bundle in the street costs {street_charge} point. The plucker pays, or in a
  dance, whoever last tied the knot that gave way. The highest score wins when
  the bear is home or bare. You have two minutes for each turn.
  """
