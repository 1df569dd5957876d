// Putting a player's or a game's name among other words. A browser would otherwise draw the numbers
// and punctuation beside a right-to-left name as part of it, backward.
import locale

const start_isolate = '\u{2068}'
const end_isolate = '\u{2069}'

// No character before Hebrew's runs from right to left, or changes how others do.
const first_hebrew = '\u{590}'

// The name, with invisible marks around it if it needs them.
pub fn isolated(name: Str) -> Text {
  if name.chars.all(c => c < first_hebrew) { return name }

  // A name's own isolates and paragraph breaks could end this one early, or keep it open.
  var inside = ""
  for c in name.chars {
    match c {
      '\u{2066}'..='\u{2069}' => {}
      '\n' | '\r' | '\u{1c}'..='\u{1e}' | '\u{85}' | '\u{2029}' => inside.push(' ')
      else => inside.push_char(c)
    }
  }

  "{start_isolate}{inside}{end_isolate}"
}

// As in "Ann, Bo, and Cy".
pub fn list(names: [Text]) -> Text { locale.list(names.map(name => isolated(name))) }

expect isolated("José (2)") == "José (2)"
expect isolated("דנה 2") == "\u{2068}דנה 2\u{2069}"
expect isolated("Di\u{202e}") == "\u{2068}Di\u{202e}\u{2069}"
expect isolated("\u{2069}a\u{2066}\u{2067}\u{2068}b") == "\u{2068}ab\u{2069}"
expect isolated("ع\n\r\u{1c}\u{1d}\u{1e}\u{85}\u{2029}ل") == "\u{2068}ع       ل\u{2069}"
