// Tells the crew when its pins can't all be right.
import locale
import ../../share/pool { Clash }
import ../../share/setup { mirror_name }
import ../../src/puzzle { Progress }
import ./pictures { cell_name }

// `backward_count` is how many backward mirrors the game has.
pub view PinWarnings(progress: Progress, backward_count: Int, on.show: Int) {
  live earliest = progress.pool.first_clashes(progress.pictures)
  live pinned_backward = progress.pool.pins.count(pin => pin.is_backward)

  <div class="warnings" role="status" tabindex="-1">
    if @earliest is some((round, clashes)) {
      <div class="alert warning">
        <div>
          <p>
            if round == 0 { "In the first picture:" } else { "In the picture after round {round}:" }
          </p>
          <Clashes clashes={clashes}/>
          <button class="small" on.click={on.show(round)}>"Show that picture"</button>
        </div>
      </div>
    }
    if @pinned_backward > backward_count {
      <p class="alert warning">
        "{@pinned_backward} mirrors are pinned as backward, and the game has {backward_count}."
      </p>
    }
  </div>
}

// Many clashes would push the notes and the talk's box far down the page.
const most_shown_at_first = 3

view Clashes(clashes: List<Clash>) {
  var is_expanded = false
  live more = clashes.size - most_shown_at_first

  <div class="clashes">
    for i, clash in clashes if @is_expanded or i < most_shown_at_first { <p>{describe(clash)}</p> }
    if @more > 0 {
      <button class="link" aria-expanded={@is_expanded} on.click={@is_expanded = not @is_expanded}>
        if @is_expanded {
          "Show fewer"
        } else {
          "Show {@more.with_noun("more clash", "more clashes")}"
        }
      </button>
    }
  </div>
}

fn describe(clash: Clash) -> Text {
  names = locale.list(clash.mirrors.map(mirror => Text(mirror_name(mirror))))
  pinned = "{names} {if clash.mirrors.size == 1 { "is" } else { "are" }} pinned"
  if clash.spot_count == 0 {
    return "{pinned} at {cell_name(clash.cell)}, where there's no spot."
  }

  "{pinned} at {cell_name(clash.cell)}, which has {clash.spot_count.with_noun("spot", "spots")}."
}
