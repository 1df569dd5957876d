// Who holds which mirrors in a game that has started, who has chosen, and who is sharing.
import ../../src/games { Crewmate, ShownGame }
import ../../src/pooling
import ../../src/puzzle { Progress }
import ./crew_controls { Invite, LeaveButton, MateButtons, NewCodeButton, TakeOverButton }
import ./game_length { EndButton }
import ./telescope { MirrorChips }

pub view CrewCard(game: ShownGame, progress: Progress) {
  live is_under_way = progress.outcome is :under_way

  <div class="card crew-card">
    <div class="heading">
      <h2>"Crew"</h2>
      if @is_under_way {
        if game.is_host {
          <div class="row"><NewCodeButton game_id={game.id}/><EndButton game={game}/></div>
        } else {
          <LeaveButton game={game}/>
        }
      }
    </div>
    <ul class="crew" aria-label="Crew" tabindex="-1">
      for mate in game.crew {
        <li>
          <div class="who">
            <b class.muted={mate.id is none}>{mate.name}</b>
            if mate.is_host { <small>"Host"</small> }
            if @is_under_way and progress.pool.seats[mate.seat].is_on {
              <span class="sharing">"Sharing"</span>
            }
          </div>
          <MirrorChips mate={mate}/>
          if @is_under_way {
            <Readiness game={game} mate={mate} has_chosen={progress.has_chosen[mate.seat]}/>
          }
        </li>
      }
    </ul>
    if @is_under_way {
      <SharingSwitch game_id={game.id} is_on={progress.pool.seats[game.my_seat].is_on}/>
    }
    if @is_under_way and progress.my_choice is not none and not game.is_host {
      <TakeOverButton game_id={game.id}/>
    }
    if @is_under_way and game.crew.any(mate => mate.id is none) {
      <p class="muted">"Invite someone to take the open seat, and its mirrors."</p>
      <Invite code={game.code}/>
    }
  </div>
}

view SharingSwitch(game_id: Text, is_on: Bool) {
  <div class="sharing-switch">
    <label>
      <input
        type="checkbox"
        role="switch"
        aria-describedby="sharing-hint"
        data-never-store=""
        checked={Server.pooling.set_sharing.pending_for(game_id)?.is_on else is_on}
        on.change={Server.pooling.set_sharing(game_id, checked)}
      />
      "Share my nudges"
    </label>
    <small id="sharing-hint" class="muted">"Earlier rounds too. What's shared stays shared."</small>
  </div>
}

view Readiness(game: ShownGame, mate: Crewmate, has_chosen: Bool) {
  <span class="status" class.success={has_chosen}>
    if has_chosen { "Ready" } else if mate.id is none { "Empty" } else { "Thinking" }
  </span>
  if game.is_host { <MateButtons game={game} mate={mate}/> }
}
