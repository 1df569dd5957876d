// What a host chooses before a game starts.

pub type GameName = Text
  where not it.is_blank() and it.char_count() <= 40, "Enter a name of up to 40 characters."

// A full crew with three mirrors each fills the telescope's eighteen places.
pub const max_players = 6
pub const max_mirrors_each = 3

pub type MirrorCount = Int
  where 1 <= it <= max_mirrors_each, "Give each player from 1 to 3 mirrors."
