// The controls that bring people into a game and take them out, and pass on the host's role.
import browser
import icons { Icon }
import router
import widgets/dialog
import widgets/toasts
import ../../src/crew
import ../../src/games { Crewmate, ShownGame }
import ../../src/hosting
import ./names

pub view Invite(code: Str) {
  fn copy_link() {
    if await Clipboard.write("{window.origin}/join/{code}") {
      toasts.show("The link has been copied.", kind: :success)
    } else {
      toasts.show("This browser wouldn't copy the link. Share the code instead.", kind: :error)
    }
  }

  <div class="row">
    <output class="code" aria-label="Game code">"{code[..4]}-{code[4..]}"</output>
    <button on.click={await copy_link()}><Icon name={icons.link}/>"Copy invite link"</button>
  </div>
}

pub view NewCodeButton(game_id: Text) {
  <button
    class="ghost small"
    data-tip="Shut out everyone who has no seat"
    on.click={
      await Server.crew.new_code(game_id)
      toasts.show(
        "The game has a new code. The old code and link have stopped working.",
        kind: :success,
      )
    }
  >
    "New code"
  </button>
}

// What the host can do about one of the crew. It takes the same room if that's nothing.
pub view MateButtons(game: ShownGame, mate: Crewmate) {
  <span class="mate-buttons">
    if mate.id is not none and not mate.is_host {
      <HandOverButton game={game} mate={mate}/>
      <RemoveButton game={game} mate={mate}/>
    }
  </span>
}

view HandOverButton(game: ShownGame, mate: Crewmate) {
  fn hand_over() {
    player_id = mate.id else return
    detail = "You'll keep your seat, as an ordinary player."
    question = "Make {names.isolated(mate.name)} the host?"
    if await dialog.confirm(question, detail: detail, accept: "Make host") {
      await Server.hosting.hand_over(game.id, player_id)
    }
  }

  <button
    class="ghost icon small"
    aria-label="Make {mate.name} the host"
    data-tip="Make host"
    on.click={await hand_over()}
  >
    <Icon name={icons.crown}/>
  </button>
}

view RemoveButton(game: ShownGame, mate: Crewmate) {
  fn remove() {
    player_id = mate.id else return
    detail = "The game will get a new code, so links that you've sent will stop working."
    if await dialog.confirm(
      "Remove {names.isolated(mate.name)}?",
      detail: detail,
      accept: "Remove",
      is_destructive: true,
    ) {
      await Server.crew.remove(game.id, player_id)
    }
  }

  <button
    class="ghost icon small"
    aria-label="Remove {mate.name}"
    data-tip="Remove from the game"
    on.click={await remove()}
  >
    <Icon name={icons.x}/>
  </button>
}

// The server says when the wait is over, since this device's clock may be wrong.
pub view TakeOverButton(game_id: Text) {
  live can_take_over = Server.hosting.can_take_over(game_id)

  if @can_take_over == true {
    <button on.click={await Server.hosting.take_over(game_id)}>
      <Icon name={icons.crown}/>"Take over as host"
    </button>
  }
}

pub view LeaveButton(game: ShownGame) {
  action leave(id: Text) {
    skip if running

    detail = if game.progress is none {
      ""
    } else {
      "The crew will have to wait until someone takes your seat."
    }

    if await dialog.confirm(
      "Leave this game?",
      detail: detail,
      accept: "Leave",
      is_destructive: true,
    ) {
      await Server.crew.leave(id)
      router.replace("/")
    }
  }

  <button class="ghost small" on.click={leave(game.id)}>"Leave game"</button>
}
