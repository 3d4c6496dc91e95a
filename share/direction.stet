// Text that's written from right to left, such as Hebrew or Arabic, draws the digits and
// punctuation beside it into its own order. So a title or a name goes through here before it joins
// other words. This uses Unicode's invisible marks, and not <bdi>, since tooltips and refusals are
// plain text.

// Text that can't disturb its neighbors is left as it is.
pub fn isolated(text: Str) -> Text {
  if not text.chars.any(can_reorder) { return text }

  var inside = ""
  for c in text.chars {
    // Its own isolating marks, or the end of a paragraph, would let the rest of it out.
    match c {
      '\u{2066}'..='\u{2069}' => {}
      '\n' | '\r' | '\u{1c}'..='\u{1e}' | '\u{85}' | '\u{2029}' => inside.push(' ')
      else => inside.push_char(c)
    }
  }

  "\u{2068}{inside}\u{2069}"
}

pub fn quoted(text: Str) -> Text { "“{isolated(text)}”" }

// These are the ranges that Unicode keeps for right-to-left scripts, and the marks that set a
// direction.
fn can_reorder(c: Char) -> Bool {
  c is '\u{590}'..='\u{8ff}' | '\u{fb1d}'..='\u{fdff}' | '\u{fe70}'..='\u{fefe}'
    or c is '\u{10800}'..='\u{10fff}' | '\u{1e800}'..='\u{1efff}'
    or c is '\u{200f}' | '\u{202a}'..='\u{202e}' | '\u{2066}'..='\u{2069}'
}
