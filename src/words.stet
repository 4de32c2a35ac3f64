// What the server says to players.
import ./commands { max_name_size }

pub const welcome = """
  THE SHEDDING STRAW BEAR, for three to five players.
  Type "join PARTY NAME" to play, or "help".
  """

pub const help = """
  join PARTY NAME   join a party, or found one
  leave             leave your party
  help, quit
  A name is a letter and then letters, digits or hyphens, up to {max_name_size} in all.
  """
