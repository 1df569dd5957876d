// Tells the crew when its pins can't all be right.
import locale
import ../../share/pool { Clash }
import ../../share/setup { mirror_name }
import ../../src/puzzle { Progress }
import ./pictures { cell_name }

// `backward_count` is how many backward mirrors the game has.
pub view PinWarnings(progress: Progress, backward_count: Int, on.show: Int) {
  live earliest = progress.pool.first_clashes(progress.pictures)
  live pinned_backward = progress.pool.pins.count(pin => pin.is_backward)

  <div class="warnings" role="status" tabindex="-1">
    if @earliest is some((round, clashes)) {
      <div class="alert warning">
        <div>
          <p>
            if round == 0 { "In the first picture:" } else { "In the picture after round {round}:" }
          </p>
          <div class="clashes">
            for clash in clashes { <p>{describe(clash)}</p> }
          </div>
          <button class="small" on.click={on.show(round)}>"Show that picture"</button>
        </div>
      </div>
    }
    if @pinned_backward > backward_count {
      <p class="alert warning">
        "{@pinned_backward} mirrors are pinned as backward, and the game has {backward_count}."
      </p>
    }
  </div>
}

fn describe(clash: Clash) -> Text {
  names = locale.list(clash.mirrors.map(mirror => Text(mirror_name(mirror))))
  pinned = "{names} {if clash.mirrors.size == 1 { "is" } else { "are" }} pinned"
  if clash.spot_count == 0 {
    return "{pinned} at {cell_name(clash.cell)}, where there's no spot."
  }

  "{pinned} at {cell_name(clash.cell)}, which has {clash.spot_count.with_noun("spot", "spots")}."
}
