// Looking back through a game's pictures.
import icons { Icon }
import ../../src/puzzle { Progress }
import ./pictures { brighter, nudge_name, picture_name, spot_names }
import ./rounds { rounds_played }

// `shown` is the number of rounds that had been played when the picture was taken. The children
// follow the buttons.
pub view Timeline(progress: Progress, shown: Int, on.show: Int, children: view()) {
  live latest = rounds_played(progress)

  <div class="timeline">
    <b class="when">{picture_name(shown)}</b>
    <button
      class="ghost icon small"
      aria-label="Earlier picture"
      data-tip="Earlier picture"
      disabled={shown == 0}
      on.click={on.show(shown - 1)}
    >
      <Icon name={icons.chevron_left}/>
    </button>
    <input
      type="range"
      aria-label="Picture"
      min="0"
      max={@latest}
      disabled={@latest == 0}
      value={shown}
      on.input={on.show(value)}
    />
    <button
      class="ghost icon small"
      aria-label="Later picture"
      data-tip="Later picture"
      disabled={shown == @latest}
      on.click={on.show(shown + 1)}
    >
      <Icon name={icons.chevron_right}/>
    </button>
    children()
  </div>
  <div class="changes" role="status">
    if shown == 0 {
      <p>"Each spot comes from one mirror. Bring them all into the gold ring."</p>
    } else {
      <Changes progress={progress} round={shown}/>
    }
  </div>
}

view Changes(progress: Progress, round: Int) {
  live dimmer = brighter(progress.pictures[round - 1], progress.pictures[round])
  live gained = brighter(progress.pictures[round], progress.pictures[round - 1])
  live shared = progress.pool.seats.filter_map(seat => seat.nudges.get(round - 1))

  if progress.answer is some(answer) {
    <p>"The crew nudged " <b>{answer.nudges[round - 1].map(nudge_name).join(", ")}</b></p>
  } else {
    <p>"You nudged " <b>{nudge_name(progress.my_nudges[round - 1])}</b></p>
    if not @shared.is_empty() {
      <p class="shared">"Shared: " <b>{@shared.map(nudge_name).join(", ")}</b></p>
    }
  }
  if @dimmer.is_empty() {
    <p>"The picture looks the same, so spots traded places."</p>
  } else {
    <p class="key dimmer">"Dimmer: {spot_names(@dimmer)}"</p>
    <p class="key brighter">"Brighter: {spot_names(@gained)}"</p>
  }
}
