// A player's own guesses, as letters on the picture.
import ../../share/guess { Guess }
import ../../share/sky { Cell, Nudge, center }
import ./sky_chart { Point, x_of, y_of }
import ./telescope { MirrorTag }

// Each of a player's tags has its own corner, so that those in one cell don't cover each other.
const corners = [Point { x: 15, y: -15 }, Point { x: -15, y: -15 }, Point { x: 15, y: 15 }]

pub data DrawnTag { key mirror: Int, is_backward: Bool, cell: Cell, corner: Point }

// The tags that are in the picture from after `round`.
pub fn drawn(my_guesses: [Guess], my_nudges: [Nudge], round: Int) -> List<DrawnTag> {
  var all = List<DrawnTag>()
  for i, guessed in my_guesses {
    cell = guessed.cell_after(round, my_nudges) else continue
    all.push(DrawnTag {
      mirror: guessed.mirror,
      is_backward: guessed.is_backward,
      cell,
      corner: corners[i],
    })
  }

  all
}

// Where its letter is on the picture.
pub fn DrawnTag.place(self) -> Point {
  Point { x: x_of(@cell) + @corner.x, y: y_of(@cell) + @corner.y }
}

// `planned` is the nudge that the player has in mind, which is drawn as an arrow from its tag.
pub view Tags(my_tags: List<DrawnTag>, seat: Int, planned: Nudge?) {
  for tag in my_tags {
    <g class="tag seat-{seat}" transform="translate({x_of(tag.cell)} {y_of(tag.cell)})">
      if planned is some(nudge) and nudge.mirror == tag.mirror {
        step = center.nudged(nudge.direction, tag.is_backward)
        <path
          class="plan"
          d="M14 0 H34 M28 -5 L34 0 L28 5"
          transform="matrix({step.x} {-step.y} {step.y} {step.x} 0 0)"
        />
      }
      <MirrorTag mirror={tag.mirror} seat={seat} place={tag.corner}/>
    </g>
  }
}
