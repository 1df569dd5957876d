// A game that hasn't started. Friends gather here, and the host divides the mirrors.
import calls { Seen }
import router
import widgets/dialog
import ../../share/setup { Difficulty, MirrorCount, max_mirrors_each, max_players }
import ../../src/games { Crewmate, Lineup, ShownGame }
import ../../src/lobby
import ./crew_controls { Invite, LeaveButton, MateButtons, NewCodeButton }
import ./names
import ./talk_card { TalkCard }
import ./telescope { MirrorChips, Telescope }

pub view Lobby(game: ShownGame) {
  // The settings as the host last pressed them, even if the server hasn't answered yet.
  live lineup = Lineup {
    ..game.lineup,
    difficulty: Server.lobby.set_difficulty.pending_for(game.id)?.difficulty else game.difficulty,
    mirror_counts: game.crew.map(mate => {
      sent = Server.lobby.give_mirrors.pending.last_where(
        call => call.args.id == game.id and call.args.player_id == mate.id
      )
      sent?.args.count else game.lineup.mirror_counts[mate.seat]
    }),
  }

  <title>{game.name}</title>
  <main id="game" tabindex="-1" class="flow">
    <header>
      <hgroup>
        <h1>{game.name}</h1>
        <p>
          if game.is_host {
            "Invite your friends, divide the mirrors, and start when everyone is here."
          } else if game.crew.first_where(mate => mate.is_host) is some(host) {
            "You're in. Waiting for {names.isolated(host.name)} to start the game."
          }
        </p>
      </hgroup>
    </header>
    <div class="lobby">
      <SeatsCard game={game} lineup={@lineup}/>
      <TelescopeCard game={game} lineup={@lineup}/>
      <TalkCard game_id={game.id}/>
    </div>
  </main>
}

view SeatsCard(game: ShownGame, lineup: Lineup) {
  <div class="card stack">
    <div class="heading">
      <h2>
        "Crew and mirrors " <small class="muted">"{game.crew.size} of {max_players} seats"</small>
      </h2>
      if game.is_host { <CancelButton game={game}/> } else { <LeaveButton game={game}/> }
    </div>
    <ul class="list" aria-label="Crew" tabindex="-1">
      for mate in game.crew key mate.id else "" {
        <SeatRow game={game} mate={mate} mirror_count={lineup.mirror_counts[mate.seat]}/>
      }
    </ul>
    <div class="row">
      <Invite code={game.code}/>
      if game.is_host { <NewCodeButton game_id={game.id}/> }
    </div>
  </div>
}

view SeatRow(game: ShownGame, mate: Crewmate, mirror_count: MirrorCount) {
  // This is an action because a button that awaited the save would drop a change of mind.
  action give_mirrors(player_id: Text, count: MirrorCount) {
    overlap if running

    await Server.lobby.give_mirrors(game.id, player_id, count)
  }

  <li>
    <div>
      <b>{mate.name}</b>
      if mate.is_host { <small>"Host"</small> }
    </div>
    <MirrorChips mate={mate}/>
    if game.is_host and mate.id is some(player_id) {
      <div class="segmented" role="group" aria-label="Mirrors for {mate.name}">
        for count in 1..=max_mirrors_each {
          <button
            class="small"
            aria-label="Give {mate.name} {count.with_noun("mirror", "mirrors")}"
            aria-pressed={mirror_count == count}
            on.click={give_mirrors(player_id, count)}
          >
            "{count}"
          </button>
        }
      </div>
      <MateButtons game={game} mate={mate}/>
    }
  </li>
}

view TelescopeCard(game: ShownGame, lineup: Lineup) {
  <div class="card stack instrument">
    <Telescope crew={game.crew}/>
    if game.is_host {
      <DifficultyPicker game_id={game.id} picked={lineup.difficulty}/>
    } else {
      <h2>{game.difficulty.title}</h2>
    }
    <dl class="terms">
      <div><dt>"Mirrors"</dt><dd>"{game.mirror_count}"</dd></div>
      <div><dt>"Backward"</dt><dd>"{game.backward_count}"</dd></div>
      <div><dt>"Most steps out"</dt><dd>"{game.difficulty.reach}"</dd></div>
      <div><dt>"Rounds"</dt><dd>"{game.round_limit}"</dd></div>
    </dl>
    if game.is_host {
      // allow(unchecked-edit): the host watches friends arrive, and starts with whoever is shown.
      <button class="primary" on.click={await Server.lobby.start(Seen.of(lineup))}>
        if game.crew.size == 1 { "Practice alone" } else { "Start the game" }
      </button>
    }
  </div>
}

view DifficultyPicker(game_id: Text, picked: Difficulty) {
  // This is an action because a button that awaited the save would drop a change of mind.
  action pick(difficulty: Difficulty) {
    overlap if running

    await Server.lobby.set_difficulty(game_id, difficulty)
  }

  <div class="segmented difficulty" role="group" aria-label="Difficulty">
    for difficulty in Difficulty.all {
      <button
        aria-label={difficulty.title}
        aria-pressed={picked == difficulty}
        on.click={pick(difficulty)}
      >
        {difficulty.title}
        <small>{difficulty.name}</small>
      </button>
    }
  </div>
}

view CancelButton(game: ShownGame) {
  action cancel(id: Text) {
    skip if running

    if await dialog.confirm(
      "Delete this game for everyone?",
      accept: "Delete",
      is_destructive: true,
    ) {
      await Server.lobby.cancel(id)
      router.replace("/")
    }
  }

  <button class="ghost small" on.click={cancel(game.id)}>"Delete game"</button>
}
