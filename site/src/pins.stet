// The crew's pins, on the picture and as a list.
import icons { Icon }
import ../../share/pool { DrawnPin, Pin, Pool }
import ../../share/setup { mirror_name }
import ../../share/sky { Cell }
import ./labels
import ./pictures { cell_name, picture_name }
import ./sky_chart { Point, x_of, y_of }
import ./telescope { MirrorChip }

// `taken` is where the picture's other labels are.
pub view Pins(drawn: List<DrawnPin>, radius: Int, taken: List<Point>) {
  live in_order = drawn.sorted_by(it => it.pin.mirror)
  live heads = labels.spread(@in_order.map(it => it.cell), radius, taken)

  for i, shown in @in_order key shown.pin.mirror {
    <polygon class="needle seat-{shown.pin.seat}" points={needle(shown.cell, @heads[i])}/>
  }
  for i, shown in @in_order key shown.pin.mirror {
    name = mirror_name(shown.pin.mirror)
    <g
      class="pin seat-{shown.pin.seat}"
      class.backward={shown.pin.is_backward}
      transform="translate({@heads[i].x} {@heads[i].y})"
      role="img"
      aria-label="{name} pinned at {cell_name(shown.cell)}, {mounting(shown.pin)}"
    >
      <circle r="9"/>
      <text>{name}</text>
    </g>
  }
}

// A thin triangle, with its point in the middle of the cell.
fn needle(cell: Cell, head: Point) -> Text {
  (dx, dy) = (head.x - x_of(cell), head.y - y_of(cell))
  length = dx.abs() + dy.abs()
  (across, down) = (6 * dy / length, -6 * dx / length)
  "{x_of(cell)},{y_of(cell)} {head.x + across},{head.y + down} {head.x - across},{head.y - down}"
}

fn mounting(pin: Pin) -> Str {
  if pin.is_backward { "backward" } else { "not backward" }
}

pub view HidePinsButton(edit are_hidden: Bool) {
  live label = if @are_hidden { "Show pins" } else { "Hide pins" }

  <button class="ghost small" aria-label={@label} on.click={@are_hidden = not @are_hidden}>
    <Icon name={if @are_hidden { icons.map_pin } else { icons.map_pin_off }}/>
    <span class="wide-only">{@label}</span>
  </button>
}

// A pin whose seat isn't sharing is in only one picture, so each row leads to its own.
pub view PinList(pooled: Pool, on.show: Int) {
  <div class="card pin-list">
    <h2>"Crew pins"</h2>
    if pooled.pins.is_empty() {
      <p class="muted">"Nothing is pinned."</p>
    } else {
      <ul tabindex="-1">
        for pin in pooled.pins.sorted_by(it => it.mirror) {
          <li>
            <button class="plain" on.click={on.show(pin.tag.after_round)}>
              <MirrorChip mirror={pin.mirror} seat={pin.seat}/>
              <span>
                "At {cell_name(pin.tag.cell)}, {mounting(pin)} "
                <small class="muted">{picture_name(pin.tag.after_round)}</small>
              </span>
            </button>
          </li>
        }
      </ul>
      <small class="muted">"On the picture, a hollow pin is a backward one."</small>
    }
  </div>
}
