// What a host chooses before a game starts.

pub type GameName = Text
  where not it.is_blank() and it.char_count() <= 40, "Enter a name of up to 40 characters."

// A full crew with three mirrors each fills the telescope's eighteen places.
pub const max_players = 6
pub const max_mirrors_each = 3

pub type MirrorCount = Int
  where 1 <= it <= max_mirrors_each, "Give each player from 1 to 3 mirrors."

// Spots start up to `reach` steps from the center, and one mirror in `backward_one_in` is backward.
pub table Difficulty | title: Str    | reach: Int | backward_one_in: Int | spare_rounds_each: Int {
  gentle             | "First light" | 3          | 4                    | 3
  tricky             | "Deep field"  | 4          | 3                    | 2
  fiendish           | "Dark matter" | 5          | 2                    | 0
}

pub fn Difficulty.backward_count(self, mirror_count: Int) -> Int {
  mirror_count.ceil_div(@backward_one_in)
}

// The number of rounds before any are added. The player with the most mirrors sets the pace. This
// uses nothing secret, so that it says nothing about the deal.
pub fn Difficulty.usual_rounds(self, mirror_counts: [MirrorCount]) -> Int {
  // There's time for every player to bring all of their spots in from as far out as they can start.
  claim every count in mirror_counts { result >= count * @reach }

  most = mirror_counts.max() else 1
  most * (@reach + @spare_rounds_each) + 2
}

expect Difficulty.gentle.usual_rounds([1, 3, 2]) == 20
expect Difficulty.fiendish.usual_rounds([2, 2]) == 12
expect Difficulty.gentle.backward_count(1) == 1 and Difficulty.tricky.backward_count(7) == 3

// The deal and the store's rules both use these numbers, so no proof would notice a slip in them.
test "each difficulty is as NOTES.md says" {
  expect Difficulty.all.map(difficulty => difficulty.reach) == [3, 4, 5]
  expect Difficulty.all.map(difficulty => difficulty.backward_count(13)) == [4, 5, 7]
  expect Difficulty.all.map(difficulty => difficulty.usual_rounds([1, 3])) == [20, 20, 17]
}

// Once a game is under way, its host can add this many rounds at a time, up to a limit.
pub const rounds_per_addition = 4
pub const max_extra_rounds = 8

// The mirrors are numbered from 0, starting with the first seat's.
pub fn first_mirror(mirror_counts: [MirrorCount], seat: Int) -> Int {
  require 0 <= seat <= mirror_counts.size

  mirror_counts[..seat].sum(count => Int(count))
}

expect first_mirror([2, 1, 3], 0) == 0 and first_mirror([2, 1, 3], 2) == 3

// Mirrors are numbered from 0, and shown as letters.
pub fn mirror_name(mirror: Int) -> Str { "ABCDEFGHIJKLMNOPQR"[mirror..mirror + 1] }
