// The first screen has a player's games, and the ways into a new one.
import router
import widgets/relative_time { RelativeTime }
import ../../src/crew
import ../../src/games { ListedGame }
import ./how_to_play { Basics }
import ./layout { Field, Shell }
import ./names
import ./past_games { PastGames }

view HomeScreen() at "/" in Shell {
  live my_games = await Server.games.mine()
  live finished = @my_games.filter(is_finished)
  live current = @my_games.filter(listed => not is_finished(listed))

  <title>"Which Spot Is Mine"</title>
  <main class="flow">
    <h1>"Your observatory"</h1>
    if @my_games.is_empty() { <div><Basics/></div> }
    <div class="columns"><HostForm/><JoinForm/></div>
    <h2>"Under way"</h2>
    if @current.is_empty() { <p class="empty">"You have no games under way."</p> }
    <ul class="game-cards">
      for listed in @current { <GameCard listed={listed}/> }
    </ul>
    if not @finished.is_empty() { <PastGames finished={@finished}/> }
  </main>
}

fn is_finished(listed: ListedGame) -> Bool {
  listed.standing is some(standing) and standing.outcome is not :under_way
}

view HostForm() {
  <form
    class="card"
    on.submit={
      id = await Server.games.host(form)
      router.push("/games/{id}")
    }
  >
    <Field label="Name your game" name="name" placeholder="Friday stargazers" required/>
    <button class="primary">"Host a game"</button>
  </form>
}

view JoinForm() {
  <form
    class="card"
    on.submit={
      id = await Server.crew.join(form)
      router.push("/games/{id}")
    }
  >
    <Field
      label="Have a friend's code?"
      name="code"
      placeholder="K7QM-2X9D"
      autocomplete="off"
      required
    />
    <button>"Join their game"</button>
  </form>
}

view GameCard(listed: ListedGame) {
  <li class="card game-card">
    <h3><a href="/games/{listed.id}">{listed.name}</a></h3>
    <p>{names.list(listed.crew)}</p>
    <div class="row">
      if listed.standing is some(standing) {
        if standing.has_chosen {
          <span class="badge">"Waiting for the crew"</span>
        } else {
          <span class="badge primary">"Your move"</span>
        }
        <small class="muted">"Round {standing.rounds_played + 1} of {standing.round_limit}"</small>
      } else {
        <span class="badge">"Gathering the crew"</span>
        <small class="muted"><RelativeTime at={listed.created} is_past={true}/></small>
      }
    </div>
  </li>
}
