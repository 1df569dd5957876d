// The rules, for someone who has never played.
import icons { Icon }
import widgets/dialog
import ../../share/setup { max_extra_rounds, rounds_per_addition }

pub view Basics() {
  <ol class="basics">
    <li>
      <h3>"Every mirror throws one spot"</h3>
      <p>
        "You hold some of the mirrors, but the spots all look alike. Spots that overlap show only how many there are."
      </p>
    </li>
    <li>
      <h3>"Everyone nudges at once"</h3>
      <p>
        "Each round, secretly move one of your mirrors by a step. A backward mirror sends its spot the opposite way, all game long."
      </p>
    </li>
    <li>
      <h3>"Gather them at the center"</h3>
      <p>
        "When everyone has chosen, there's a new picture. Talk it over, and bring every spot home before the rounds run out."
      </p>
    </li>
  </ol>
}

pub view HelpButton() {
  var is_open = false

  // The focus would go back to this button, where a game's shortcuts aren't heard.
  fn close() {
    @is_open = false
    if not Window.find("#game", "id").is_empty() { Window.focus("game") }
  }

  <button class="ghost small" aria-label="How to play" on.click={@is_open = true}>
    <Icon name={icons.circle_question_mark}/>
    <span class="wide-only">"How to play"</span>
  </button>
  if @is_open {
    <dialog.Dialog aria-label="How to play" on.close={close()}>
      <div class="stack">
        <h2>"How to play"</h2>
        <Basics/>
        <Pooling/>
        <ExtraTime/>
        <Tips/>
        <button class="primary" on.click={close()}>"Got it"</button>
      </div>
    </dialog.Dialog>
  }
}

view Pooling() {
  <h3>"Comparing notes"</h3>
  <ul class="tips">
    <li>
      "Turn on Share my nudges to show the crew every nudge that you've played, under its picture and in the crew log. A nudge is never shown before its round is played. Turning it off shares no more, but takes nothing back."
    </li>
    <li>
      "Once you've tagged a spot, you can pin a copy of that guess for the crew. A pin is round, and hollow if it says backward. It shows in other pictures only as far as you've shared your nudges. Hide pins clears them from your own screen."
    </li>
    <li>
      "Everyone is warned if a cell has more pins than spots, or too many mirrors are pinned as backward. No warning doesn't mean that a pin is right, which only the answer says."
    </li>
  </ul>
}

view ExtraTime() {
  <h3>"Extra time"</h3>
  <ul class="tips">
    <li>
      "If you need longer, the host can press Add {rounds_per_addition} rounds, up to {max_extra_rounds} extra in a game, and you play on with the same sky. Add them before the last round is played, since a game that's over can't be picked up again."
    </li>
    <li>"A win after the usual last round is a win in extra time."</li>
  </ul>
}

view Tips() {
  <h3>"Tips"</h3>
  <ul class="tips">
    <li>
      "Two people who nudge along the same line are hard to tell apart. Agree on who tries what."
    </li>
    <li>
      "Pick a mirror and tap a spot to tag it. The tag follows your nudges, and tells you if a picture doesn't fit your guess."
    </li>
    <li>
      "Nobody may skip a round. If your spots are home early, nudge one out and back. You can always land on the same round as the others."
    </li>
  </ul>
}
