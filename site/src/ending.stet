// How a game ended, and the answer to its puzzle.
import fields
import router
import extra/data_table
import ../../share/setup { mirror_name }
import ../../share/sky { Cell }
import ../../src/games { ShownGame }
import ../../src/puzzle { Outcome, Progress, Reveal, RevealedMirror }
import ../../src/rematch
import ./names
import ./pictures { cell_name }
import ./rounds { rounds_played }
import ./sky_chart { Point, x_of, y_of }
import ./telescope { MirrorChip, MirrorTag }

pub table outcome_title(outcome: Outcome, extra_rounds_played: Int) -> Str {
  :under_way     | _ => "Under way"
  :aligned       | 0 => "You won"
  :aligned       | _ => "You won in extra time"
  :out_of_rounds | _ => "Out of rounds"
  :called_off    | _ => "Ended early"
}

pub view EndingCard(game: ShownGame, progress: Progress, answer: Reveal) {
  live played = rounds_played(progress).with_noun("round", "rounds")
  live centered = progress.pictures[rounds_played(progress)].count_at(sky.center)

  <div class="card ending" class.won={progress.outcome is :aligned}>
    <p class="verdict" role="status">
      {outcome_title(progress.outcome, progress.extra_rounds_played)}
    </p>
    <p>
      if progress.outcome is :aligned {
        "You gathered every spot into one star in {@played}"
        if progress.extra_rounds_played > 0 { ", {progress.extra_rounds_played} of them extra" }
        "."
      } else {
        "After {@played}, you had {@centered} of {game.mirror_count} at the center."
      }
      " A crew that knew the answer would have needed {answer.fewest_rounds}."
    </p>
    <button
      class="primary"
      on.click={
        id = await Server.rematch.play_again(game.id)
        router.push("/games/{id}")
      }
    >
      if game.rematch_host is some(name) {
        "Join {names.isolated(name)}'s rematch"
      } else {
        "Play again"
      }
    </button>
  </div>
}

data AnswerRow {
  mirror: Text,
  number: Int,
  player: Text,
  mounting: Text,
  start: Text,
  finish: Text,
  pin: Text,
}

AnswerRow is fields.Fields

pub view AnswerTable(game: ShownGame, progress: Progress, answer: Reveal) {
  live columns = [
    data_table.column("mirror", "Mirror"),
    data_table.column("player", "Player"),
    data_table.column("mounting", "Mounted"),
    data_table.column("start", "Started at", sortable: false),
    data_table.column("finish", "Ended at", sortable: false),
    data_table.column("pin", "Pin", hidden: answer.verdicts.is_empty()),
  ]
  live rows = answer.mirrors.map(shown => AnswerRow {
    mirror: mirror_name(shown.mirror),
    number: shown.mirror,
    player: game.crew[shown.seat].name,
    mounting: if shown.is_backward { "Backward" } else { "Normally" },
    start: cell_name(shown.path[0]),
    finish: cell_name(shown.path[rounds_played(progress)]),
    pin: match answer.verdicts.first_where(verdict => verdict.mirror == shown.mirror) {
      some(verdict) => if verdict.is_right { "Right" } else { "Wrong" }
      none => "Not pinned"
    },
  })

  live answers = data_table.table(@rows, row => row.mirror, @columns)

  <h2>"Whose spot was whose"</h2>
  <data_table.Table table={@answers} label="Whose spot was whose">
    view cell(row, field) {
      if field == "mirror" {
        <MirrorChip mirror={row.number} seat={answer.mirrors[row.number].seat}/>
      } else {
        "{@answers.cell_text(row, field)}"
      }
    }
  </data_table.Table>
}

// Draws the way that each spot had come by the end of `round`, and marks where it started.
pub view Trails(answer: Reveal, round: Int) {
  <g>
    for shown in answer.mirrors {
      // Each trail is moved a little off the grid's line, so that those which share one all show.
      shift = shown.mirror % 5 * 2 - 4
      <g class="trail seat-{shown.seat}" transform="translate({shift} {shift})">
        <polyline points={points(shown.path[..round + 1])}/>
        <circle cx={x_of(shown.path[0])} cy={y_of(shown.path[0])} r="3.5"/>
      </g>
    }
  </g>
}

// Each mirror's letter, tied to its spot in the picture from after `round`. `places` is by mirror.
pub view Letters(answer: Reveal, round: Int, places: List<Point>) {
  for shown in answer.mirrors {
    (cell, place) = (shown.path[round], places[shown.mirror])
    <line class="tie seat-{shown.seat}" x1={x_of(cell)} y1={y_of(cell)} x2={place.x} y2={place.y}/>
  }
  <g class="letters">
    for shown in answer.mirrors {
      <MirrorTag mirror={shown.mirror} seat={shown.seat} place={places[shown.mirror]}/>
    }
  </g>
}

// The one bright star that a telescope sees once it's in focus.
pub view Starburst() {
  <g class="starburst">
    <circle r="90" fill="url(#glow)"/>
    for turn in [0, 60, 120] {
      <path d="M0 -150 L4 0 L0 150 L-4 0 Z" transform="rotate({turn})"/>
    }
  </g>
}

fn points(path: [Cell]) -> Text { path.map(cell => "{x_of(cell)},{y_of(cell)}").join(" ") }
