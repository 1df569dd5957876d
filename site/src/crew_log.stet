// The nudges that a player may see, with a row for each round and a column for each seat.
import fields
import icons { Icon }
import extra/data_table
import ../../src/games { ShownGame }
import ../../src/puzzle { Progress }
import ./pictures { nudge_name }
import ./rounds { rounds_played }

data LogRow { round: Int }
LogRow is fields.Fields

// `shown` is the round whose picture is on the screen.
pub view CrewLog(game: ShownGame, progress: Progress, shown: Int, on.show: Int) {
  live columns = [data_table.column("round", "Round", sortable: false)]
    + game.crew.map(mate => data_table.column("{mate.seat}", mate.name, has_data: false))
  live rows = List.filled_by(rounds_played(progress), n => LogRow { round: n + 1 })

  // A long game has more rounds than fit on a table's usual page.
  live one_page = data_table.Query { page_size: progress.round_limit }
  live log = data_table.table(@rows, row => "{row.round}", @columns, query: @one_page)

  <div class="card crew-log">
    <div class="heading">
      <h2>"Crew log"</h2>
      if progress.answer is none {
        <small class="legend" aria-hidden="true"><Icon name={icons.lock}/>"Not shared"</small>
      }
    </div>
    <data_table.Table
      table={@log}
      label="Crew log"
      empty="No rounds have been played yet."
      cards={false}
    >
      view cell(row, field) {
        if field.to_int() is some(seat) {
          <Entry progress={progress} round={row.round} seat={seat} is_mine={seat == game.my_seat}/>
        } else {
          <button
            class="plain row-link"
            aria-label="Show the picture after round {row.round}"
            aria-current={if row.round == shown { "true" }}
            on.click={on.show(row.round)}
          >
            "{row.round}"
          </button>
        }
      }
    </data_table.Table>
  </div>
}

view Entry(progress: Progress, round: Int, seat: Int, is_mine: Bool) {
  live known_to_all = match progress.answer {
    some(answer) => some(answer.nudges[round - 1][seat])
    none => progress.pool.seats[seat].nudges.get(round - 1)
  }

  <span class="entry seat-{seat}">
    if @known_to_all is some(nudge) {
      <b>{nudge_name(nudge)}</b>
    } else {
      if is_mine { <b>{nudge_name(progress.my_nudges[round - 1])}</b> " " }
      <Icon name={icons.lock}/>
      <span class="sr-only">"Not shared"</span>
    }
  </span>
}
