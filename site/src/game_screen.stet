// One game, from its lobby to its end.
import tab
import ../../src/games
import ../../src/notes
import ./board { Board }
import ./layout { Shell }
import ./lobby { Lobby }

view GameScreen(id: Text) at "/games/{id}" in Shell {
  live game = await Server.games.show(id)
  live notebook = await Server.notes.mine(id)
  live is_over = @game.progress?.answer is not none

  // Changes aren't followed while a tab is hidden, but its title still has to say "Your move".
  task refresh_while_hidden {
    run while not tab.visible and not @is_over

    loop {
      await sleep(30s)
      Server.refresh()
    }
  }

  if @game.progress is some(progress) {
    <Board game={@game} progress={progress} notebook={@notebook}/>
  } else {
    <Lobby game={@game}/>
  }
}
