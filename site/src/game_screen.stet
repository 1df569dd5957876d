// One game, from its lobby to its end.
import ../../src/games
import ../../src/notes
import ./board { Board }
import ./layout { Shell }
import ./lobby { Lobby }

view GameScreen(id: Text) at "/games/{id}" in Shell {
  live game = await Server.games.show(id)
  live notebook = await Server.notes.mine(id)

  if @game.progress is some(progress) {
    <Board game={@game} progress={progress} notebook={@notebook}/>
  } else {
    <Lobby game={@game}/>
  }
}
