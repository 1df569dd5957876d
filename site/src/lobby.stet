// A game that hasn't started. Friends gather here.
import ../../src/games { Crewmate, ShownGame }
import ./crew_controls { Invite, LeaveButton, RemoveButton }

pub view Lobby(game: ShownGame) {
  <title>{game.name}</title>
  <main class="flow">
    <header>
      <h1>{game.name}</h1>
      if not game.is_host { <LeaveButton game={game}/> }
    </header>
    <div class="card stack">
      <h2>"Invite your crew"</h2>
      <Invite code={game.code}/>
      <ul class="list" aria-label="Crew" tabindex="-1">
        for mate in game.crew key mate.id else "" { <CrewRow game={game} mate={mate}/> }
      </ul>
    </div>
  </main>
}

view CrewRow(game: ShownGame, mate: Crewmate) {
  <li>
    <div>
      <b>{mate.name}</b>
      if mate.is_host { <small>"Host"</small> }
    </div>
    if game.is_host and not mate.is_host { <RemoveButton game={game} mate={mate}/> }
  </li>
}
