// The keyboard's shortcuts for playing.
import icons { Icon }
import widgets/menus
import widgets/shortcuts { Command }
import ../../share/setup { mirror_name }
import ../../share/sky { Direction }
import ./turn { own_turn }
import ./viewing { picture_viewer }

type Shortcut = pick(mirror: Int) | point(Direction) | lock_in | look(rounds: Int)

// `mirrors` are the player's own. The arrow keys are left to scroll the page and move the slider.
// Locking in can't always be undone, so its keys aren't ones that a stray sentence would have.
fn commands(mirrors: [Int]) -> List<Command<Shortcut>> {
  var all = List<Command<Shortcut>>()
  for i, mirror in mirrors {
    all.push(Command { id: :pick(mirror), label: "Mirror {mirror_name(mirror)}", keys: "{i + 1}" })
  }

  all.extend([
    Command { id: :point(:up), label: "Up", keys: "w" },
    Command { id: :point(:left), label: "Left", keys: "a" },
    Command { id: :point(:down), label: "Down", keys: "s" },
    Command { id: :point(:right), label: "Right", keys: "d" },
    Command { id: :lock_in, label: "Lock in", keys: "shift+enter" },
    Command { id: :look(-1), label: "Earlier picture", keys: "q" },
    Command { id: :look(1), label: "Later picture", keys: "e" },
  ])
  all
}

pub helper game_keys(mirrors: List<Int>, turn: own_turn, viewer: picture_viewer) {
  var listener = shortcuts.Listener()
  live offered = commands(mirrors)

  pub fn press(event: KeyEvent) {
    shortcut = @listener.press(event, @offered) else return
    match shortcut {
      :pick(own) => turn.select(own)
      :point(way) => turn.point(way)
      :lock_in => turn.lock_in()
      :look(rounds) => viewer.step(rounds)
    }
  }
}

pub view KeysButton(mirrors: List<Int>) {
  <menus.Popover
    class="ghost icon small wide-only"
    aria-label="Keyboard shortcuts"
    popup_label="Keyboard shortcuts"
  >
    view label() { <Icon name={icons.keyboard}/> }
    <shortcuts.Sheet commands={commands(mirrors)}/>
  </menus.Popover>
}
