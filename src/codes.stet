// The code that lets a friend into a game. It's short enough to read aloud, and too long to guess.

// These leave out 0, 1, I and O, which are easy to mix up.
const symbols = "23456789ABCDEFGHJKLMNPQRSTUVWXYZ"
const code_size = 8

pub fn draw() -> Text {
  var code = ""
  for _ in 0..code_size { code.push(symbols[Random.below(symbols.size)]) }
  code
}

// Returns the code in what someone typed or pasted, which may be a whole link.
pub fn from_typed(typed: Str) -> Text {
  (whole, after_slash) = typed.cut_last('/')
  (after_slash else whole).trim().upper_ascii().replace("-", "").replace(" ", "")
}

expect from_typed(" k7qm-2x9d ") == "K7QM2X9D"
expect from_typed("https://app.example/join/K7QM2X9D") == "K7QM2X9D"
