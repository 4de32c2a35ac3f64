// Reads the lines that players type.
import ./game { Move }
import ./talk_text

pub const max_name_size = 16
const whitespace = ascii_set(" \t\n\r\u{c}")  // what `words` splits at

// The name of a player or a party. Others see it, so it can't be made to pass for a message.
pub type Name = Text where is_name(it)

fn is_name(text: Str) -> Bool {
  1 <= text.size <= max_name_size
    and text[0] is 'a'..='z'
    and text.bytes.all(byte => byte is 'a'..='z' | '0'..='9' | '-')
}

pub type Command =
  | join(party: Name, player: Name)
  | rejoin(party: Name, key: Text)
  | leave
  | invite(Name)
  | dismiss(Name)
  | start
  | move(Move)
  | say(Text)
  | look
  | rules
  | help
  | quit

// Returns none if the line isn't a command. Extra spaces don't matter, and nor does case, except in
// what's said.
pub fn parse(line: [u8]) -> Command? {
  typed = (try line.utf8()).trim_start()
  verb = typed.cut_in(whitespace).0
  if verb.equals_no_case_ascii("say") { return :say(talk_text.tidy(typed[verb.size..])) }

  text = typed.lower_ascii()
  match text.words().list() {
    ["join", party, player] => :join(try Name.of(party), try Name.of(player))
    ["rejoin", party, key] => :rejoin(try Name.of(party), key)
    ["leave"] => :leave
    ["invite", name] => :invite(try Name.of(name))
    ["dismiss", name] => :dismiss(try Name.of(name))
    ["start"] => :start
    ["tie", anchor] => :move(:tie(try anchor.to_int(), none))
    ["tie", first, second] => :move(:tie(try first.to_int(), try second.to_int()))
    ["feel", number] => :move(:feel(try number.to_int()))
    ["pluck", number] => :move(:pluck(try number.to_int()))
    ["retie", number] => :move(:retie(try number.to_int()))
    ["stop"] => :move(:stop)
    ["look"] => :look
    ["rules"] => :rules
    ["help"] => :help
    ["quit"] => :quit
    else => none
  }
}
