// The rules for the text of what players say: how it's tidied, and what it may not contain.

// Drops the blanks at each end, and makes each run of them inside into one space.
pub fn tidy(text: Str) -> Text {
  var spaced = ""
  for c in text.chars {
    spaced.push_char(if is_blank(c) { ' ' } else { c })
  }

  spaced.split(' ').filter(word => word != "").join(" ")
}

// Other whitespace is left in, so that it's refused as any control character is.
fn is_blank(c: Char) -> Bool {
  c is ' ' | '\t' | '\u{a0}' | '\u{1680}' | '\u{2000}'..='\u{200a}'
    or c is '\u{2028}' | '\u{2029}' | '\u{202f}' | '\u{205f}' | '\u{3000}'
}

pub fn is_plain(text: Str) -> Bool { not text.char_list().any(c => can_disguise(c)) }

// With one of these, talk could pass for someone else's, or for the server's words.
fn can_disguise(c: Char) -> Bool {
  c is '\u{0}'..='\u{1f}' | '\u{7f}'..='\u{9f}' | '\u{202a}'..='\u{202e}' | '\u{2066}'..='\u{2069}'
}
