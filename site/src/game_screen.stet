// One game, from its lobby to its end.
import ../../src/games
import ./board { Board }
import ./layout { Shell }
import ./lobby { Lobby }

view GameScreen(id: Text) at "/games/{id}" in Shell {
  live game = await Server.games.show(id)

  if @game.progress is some(progress) {
    <Board game={@game} progress={progress}/>
  } else {
    <Lobby game={@game}/>
  }
}
