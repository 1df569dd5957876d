// How far a game has got.
import ../../src/puzzle { Progress }

// This is also the latest picture's number, since the first picture is from before any round.
pub fn rounds_played(progress: Progress) -> Int { progress.pictures.size - 1 }

// The round that's being chosen for. They're numbered from 1.
pub fn next_round(progress: Progress) -> Int { rounds_played(progress) + 1 }
