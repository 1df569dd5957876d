// One game, from its lobby to its end.
import ../../src/games
import ./layout { Shell }
import ./lobby { Lobby }

view GameScreen(id: Text) at "/games/{id}" in Shell {
  live game = await Server.games.show(id)

  <Lobby game={@game}/>
}
