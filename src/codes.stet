// The code that lets a friend into a game. It's short enough to read aloud, and too long to guess.

// These leave out 0, 1, I and O, which are easy to mix up.
const symbols = "23456789ABCDEFGHJKLMNPQRSTUVWXYZ"
const code_size = 8

pub fn draw() -> Text {
  var code = ""
  for _ in 0..code_size { code.push(symbols[Random.below(symbols.size)]) }
  code
}

// Returns the code in what someone typed or pasted, which may be a whole link.
pub fn from_typed(typed: Str) -> Text {
  path = typed.cut('?').0.cut('#').0.trim()
  (whole, after_slash) = (path.strip_suffix("/") else path).cut_last('/')
  (after_slash else whole).trim().upper_ascii().replace("-", "").replace(" ", "")
}

expect from_typed(" k7qm-2x9d ") == "K7QM2X9D"
expect from_typed("https://app.example/join/K7QM2X9D") == "K7QM2X9D"

type SymbolNumber = Int where 0 <= it < symbols.size

test "a code is found however it's written, and whatever is added to its link" (
  numbers: [SymbolNumber; code_size],
  rest: Text,
) {
  code = numbers.map(n => Text(symbols[n..n + 1])).join("")
  for start in ["", " https://app.example/join/", "nas.lan:8080/games/join/"] {
    for written in [copy code, "{code[..4]}-{code[4..]}".lower_ascii()] {
      for slash in ["", "/"] {
        for end in ["", " \n", "?{rest}", "#{rest}", "?a=/{rest}#/b", "#/{rest}?a=/b"] {
          expect from_typed("{start}{written}{slash}{end}") == code
        }
      }
    }
  }
}
