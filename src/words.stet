// What the server says to players outside a game.
import ./commands { max_name_size }

pub const welcome = """
  THE SHEDDING STRAW BEAR, for three to five players.
  Type "join PARTY NAME" to play, or "help".
  """

pub const help = """
  join PARTY NAME   join a party, or found one
  start             start a game, once your party has three to five players
  tie A, tie A B    put on the next bundle, tied to one or two earlier ones
  feel N            uncover the ties at a bundle, once in a turn
  pluck N           add a bundle to your handful, if you dare
  retie N           tighten a loose bundle, in place of plucking
  stop              keep your handful, and end your turn
  leave             leave your party
  help, quit
  A name is a letter and then letters, digits or hyphens, up to {max_name_size} in all.
  """
