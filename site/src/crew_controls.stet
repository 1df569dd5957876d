// The controls that bring people into a game and take them out.
import browser
import icons { Icon }
import router
import widgets/dialog
import widgets/toasts
import ../../src/crew
import ../../src/games { Crewmate, ShownGame }
import ../../src/nudges

pub view Invite(code: Str) {
  fn copy_link() {
    if await Clipboard.write("{window.origin}/join/{code}") {
      toasts.show("The link has been copied.", kind: :success)
    } else {
      toasts.show("This browser wouldn't copy the link. Share the code instead.", kind: :error)
    }
  }

  <div class="row">
    <output class="code" aria-label="Game code">"{code[..4]}-{code[4..]}"</output>
    <button on.click={await copy_link()}><Icon name={icons.link}/>"Copy invite link"</button>
  </div>
}

pub view RemoveButton(game: ShownGame, mate: Crewmate) {
  fn remove() {
    player_id = mate.id else return
    detail = "The game will get a new code, so links that you've sent will stop working."
    if await dialog.confirm(
      "Remove {mate.name}?",
      detail: detail,
      accept: "Remove",
      is_destructive: true,
    ) {
      await Server.crew.remove(game.id, player_id)
    }
  }

  <button
    class="ghost icon small"
    aria-label="Remove {mate.name}"
    data-tip="Remove from the game"
    on.click={await remove()}
  >
    <Icon name={icons.x}/>
  </button>
}

pub view LeaveButton(game: ShownGame) {
  action leave(id: Text) {
    skip if running

    detail = if game.progress is none {
      ""
    } else {
      "The crew will have to wait until someone takes your seat."
    }

    if await dialog.confirm(
      "Leave this game?",
      detail: detail,
      accept: "Leave",
      is_destructive: true,
    ) {
      await Server.crew.leave(id)
      router.replace("/")
    }
  }

  <button class="ghost small" on.click={leave(game.id)}>"Leave game"</button>
}

pub view EndButton(game: ShownGame) {
  fn end_game() {
    detail = "Everyone will be shown the answer, and the game can't be picked up again."
    if await dialog.confirm(
      "End this game now?",
      detail: detail,
      accept: "End it",
      is_destructive: true,
    ) {
      await Server.nudges.call_off(game.id)
    }
  }

  <button class="ghost small" on.click={await end_game()}>"End game"</button>
}
