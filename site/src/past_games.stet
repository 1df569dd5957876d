// The games that a player has finished.
import fields
import locale
import extra/data_table
import ../../src/games { ListedGame }
import ./ending { outcome_title }
import ./names

data PastGame {
  id: Text,
  name: Text,
  result: Text,
  rounds: Int,
  difficulty: Text,
  crew: Text,
  created: Moment,
}

PastGame is fields.Fields

fn past_game(listed: ListedGame) -> PastGame? {
  standing = try listed.standing
  PastGame {
    id: listed.id,
    name: listed.name,
    result: outcome_title(standing.outcome, standing.extra_rounds_played),
    rounds: standing.rounds_played,
    difficulty: listed.difficulty.title,
    crew: listed.crew.map(name => names.isolated(name)).join(", "),
    created: listed.created,
  }
}

pub view PastGames(finished: List<ListedGame>) {
  live columns = [
    data_table.column("name", "Game"),
    data_table.column("result", "Result"),
    data_table.column("rounds", "Rounds", numeric: true),
    data_table.column("difficulty", "Difficulty"),
    data_table.column("crew", "Crew"),
    data_table.column("created", "Date"),
  ]
  live logbook = data_table.table(finished.filter_map(past_game), past => past.id, @columns)
  live won = finished.count(listed => listed.standing?.outcome == :aligned)

  <h2>"Logbook " <small class="muted">"{@won} won of {finished.size}"</small></h2>
  <data_table.Table table={@logbook} label="Finished games">
    view cell(past, field) {
      match field {
        "name" => <a class="row-link" href="/games/{past.id}">{past.name}</a>
        "created" => "{locale.moment_date(past.created)}"
        else => "{@logbook.cell_text(past, field)}"
      }
    }
  </data_table.Table>
  if @logbook.page_count > 1 { <data_table.Footer table={@logbook}/> }
}
