// Which of a game's pictures is on the screen. A picture's number is the round that it came after.

pub helper picture_viewer(latest: Int) {
  var looking_back_at: Int? = none
  pub live shown = @looking_back_at else latest
  pub live is_looking_back = @shown < latest

  // A new picture brings back someone who was looking at an old one.
  task follow_new_picture {
    restart on latest

    show_latest()
  }

  pub fn show(round: Int) { @looking_back_at = round }
  pub fn show_latest() { @looking_back_at = none }
  pub fn step(rounds: Int) { show((@shown + rounds).clamp(0, latest)) }
}
