// The host's buttons that make a game longer, or end it early.
import widgets/dialog
import ../../share/setup { rounds_per_addition }
import ../../src/extra_time
import ../../src/games { ShownGame }
import ../../src/nudges

// `round_limit` is the number of rounds that the screen shows.
pub view AddRoundsButton(game_id: Text, round_limit: Int) {
  <button class="small" on.click={await Server.extra_time.add_rounds(game_id, round_limit)}>
    "Add {rounds_per_addition} rounds"
  </button>
}

pub view EndButton(game: ShownGame) {
  fn end_game() {
    detail = "Everyone will be shown the answer, and the game can't be picked up again."
    if await dialog.confirm(
      "End this game now?",
      detail: detail,
      accept: "End it",
      is_destructive: true,
    ) {
      await Server.nudges.call_off(game.id)
    }
  }

  <button class="ghost small" on.click={await end_game()}>"End game"</button>
}
