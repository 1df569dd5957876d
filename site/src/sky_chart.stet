// Draws one picture on the grid.
import ../../share/sky { Cell, Picture, Spot }
import ./pictures { brighter, cell_name }

// A cell's width in the drawing's units.
pub const cell_size = 40

pub data Point { x: Int, y: Int }

pub fn x_of(cell: Cell) -> Int { cell.x * cell_size }
pub fn y_of(cell: Cell) -> Int { -cell.y * cell_size }

// Cells that differ from `previous` are ringed. The children are drawn under the spots.
pub view SkyChart(
  picture: Picture,
  previous: Picture,
  radius: Int,
  on.pick: Cell,
  children: view(),
) {
  live edge = radius * cell_size + cell_size / 2

  <svg
    class="sky"
    viewBox="{-@edge - 24} {-@edge - 12} {2 * @edge + 36} {2 * @edge + 36}"
    role="group"
    aria-label="The picture"
  >
    <radialGradient id="glow">
      <stop offset="0" stop-color="#ffe9ad" stop-opacity="0.85"/>
      <stop offset="0.4" stop-color="#ffcf6b" stop-opacity="0.3"/>
      <stop offset="1" stop-color="#ffcf6b" stop-opacity="0"/>
    </radialGradient>
    <Grid radius={radius} edge={@edge}/>
    for spot in brighter(previous, picture) key spot.cell {
      <circle class="dimmer" cx={x_of(spot.cell)} cy={y_of(spot.cell)} r="14"/>
    }
    for spot in brighter(picture, previous) key spot.cell {
      <circle class="brighter" cx={x_of(spot.cell)} cy={y_of(spot.cell)} r="14"/>
    }
    children()
    for spot in picture.spots key spot.cell { <Light spot={spot} on.pick={on.pick(spot.cell)}/> }
  </svg>
}

view Grid(radius: Int, edge: Int) {
  // A grid that has grown very large has room for only some of its numbers.
  live label_every = radius / 10 + 1

  <g class="grid" aria-hidden="true">
    for n in -radius..=radius {
      at = n * cell_size
      <line class.axis={n == 0} x1={at} x2={at} y1={-edge} y2={edge}/>
      <line class.axis={n == 0} y1={at} y2={at} x1={-edge} x2={edge}/>
      if n % @label_every == 0 {
        <text x={at} y={edge + 11}>"{n}"</text>
        <text x={-edge - 11} y={-at}>"{n}"</text>
      }
    }
    <circle class="target" r="19"/>
  </g>
}

view Light(spot: Spot, on.pick) {
  <g
    class="light"
    transform="translate({x_of(spot.cell)} {y_of(spot.cell)})"
    role="button"
    tabindex="0"
    on.click={on.pick()}
    on.keydown.enter={on.pick()}
    on.keydown.space.prevent={on.pick()}
    aria-label="{spot.count.with_noun("spot", "spots")} at {cell_name(spot.cell)}"
  >
    <circle class="glow" r={min(18 + 4 * spot.count, 46)}/>
    <circle class="reach" r="18"/>
    <path d="M0 -17 V17 M-15 -8.5 L15 8.5 M-15 8.5 L15 -8.5"/>
    <circle class="core" r={if spot.count == 1 { 6 } else { 11 }}/>
    if spot.count > 1 { <text>"{spot.count}"</text> }
  </g>
}
