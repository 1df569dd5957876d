// The telescope's mirrors, each in the color of the player who holds it.
import ../../share/setup { mirror_name }
import ../../src/games { Crewmate }
import ./sky_chart { Point }

// The inner ring and then the outer one, as a column and a row in a honeycomb.
const places: List<(Int, Int)> = [
  (0, -2), (1, -1), (1, 1), (0, 2), (-1, 1), (-1, -1),
  (0, -4), (1, -3), (2, -2), (2, 0), (2, 2), (1, 3),
  (0, 4), (-1, 3), (-2, 2), (-2, 0), (-2, -2), (-1, -3),
]

pub view Telescope(crew: List<Crewmate>) {
  <svg
    class="telescope"
    viewBox="-170 -180 340 360"
    role="img"
    aria-label="The telescope's mirrors"
  >
    for mirror, place in places key mirror {
      <g transform="translate({place.0 * 62} {place.1 * 36})">
        if crew.first_where(it => it.mirrors.has(mirror)) is some(mate) {
          <polygon class="held seat-{mate.seat}" points="38,0 19,33 -19,33 -38,0 -19,-33 19,-33"/>
          <text>{mirror_name(mirror)}</text>
        } else {
          <polygon points="38,0 19,33 -19,33 -38,0 -19,-33 19,-33"/>
        }
      </g>
    }
    <circle r="9"/>
  </svg>
}

pub view MirrorChip(mirror: Int, seat: Int) {
  <span class="mirror seat-{seat}">{mirror_name(mirror)}</span>
}

pub view MirrorChips(mate: Crewmate) {
  <span class="mirrors">
    for mirror in mate.mirrors { <MirrorChip mirror={mirror} seat={mate.seat}/> }
  </span>
}

// A mirror's letter on the picture.
pub view MirrorTag(mirror: Int, seat: Int, place: Point) {
  <g class="mirror-tag seat-{seat}" transform="translate({place.x} {place.y})">
    <polygon class="held" points="9,0 4.5,7.8 -4.5,7.8 -9,0 -4.5,-7.8 4.5,-7.8"/>
    <text>{mirror_name(mirror)}</text>
  </g>
}
