// The picture, all that's drawn on it, and the controls for looking back.
import ../../share/guess { Guess }
import ../../share/sky { Cell }
import ../../src/games { ShownGame }
import ../../src/guesses
import ../../src/puzzle { Progress }
import ./ending { Letters, Starburst, Trails }
import ./labels
import ./pictures { grid_radius }
import ./pins { HidePinsButton, Pins }
import ./sky_chart { SkyChart }
import ./tags { Tags }
import ./timeline { Timeline }
import ./turn { own_turn }
import ./viewing { picture_viewer }

pub view Eyepiece(
  game: ShownGame,
  progress: Progress,
  my_guesses: List<Guess>,
  turn: own_turn,
  viewer: picture_viewer,
) {
  var are_pins_hidden = false
  live shown = viewer.shown
  live pins_by_picture = List.filled_by(progress.pictures.size, round => {
    if @are_pins_hidden { [] } else { progress.pool.drawn(round) }
  })

  live pinned_cells = @pins_by_picture.flat_map(pins => pins.map(it => it.cell))
  live radius = grid_radius(progress.pictures, @pinned_cells, game.difficulty.reach)

  fn tag(cell: Cell) {
    if progress.outcome is :under_way {
      await Server.guesses.tag(game.id, turn.mirror, @shown, cell.x, cell.y)
    }
  }

  <div id="eyepiece" class="eyepiece" class.looking-back={viewer.is_looking_back}>
    <SkyChart
      picture={progress.pictures[@shown]}
      previous={progress.pictures[max(@shown - 1, 0)]}
      radius={@radius}
      on.pick={await tag(value)}
    >
      drawn_pins = @pins_by_picture[@shown]
      if progress.answer is some(answer) {
        if progress.outcome is :aligned and not viewer.is_looking_back { <Starburst/> }
        <Trails answer={answer} round={@shown}/>
        places = labels.spread(answer.mirrors.map(it => it.path[@shown]), @radius, [])
        <Pins drawn={drawn_pins} radius={@radius} taken={places}/>
        <Letters answer={answer} round={@shown} places={places}/>
      } else {
        my_tags = tags.drawn(my_guesses, progress.my_nudges, @shown)
        planned = if viewer.is_looking_back { none } else { turn.choice.nudge() }
        <Pins drawn={drawn_pins} radius={@radius} taken={my_tags.map(it => it.place())}/>
        <Tags my_tags={my_tags} seat={game.my_seat} planned={planned}/>
      }
    </SkyChart>
    if viewer.is_looking_back {
      <button class="small to-latest" on.click={viewer.show_latest()}>
        "Back to the latest picture"
      </button>
    }
    <Timeline progress={progress} shown={@shown} on.show={viewer.show(value)}>
      if not progress.pool.pins.is_empty() { <HidePinsButton are_hidden={edit @are_pins_hidden}/> }
    </Timeline>
  </div>
}
