// Typing on a card. It's heard wherever the focus is, unless a dialog is open.
import browser
import widgets/shortcuts { Command }
import ../rules/key { Digit }
import ../rules/word { Letter, alphabet_size, letter_name }
import ./solving { solving }

type Press = letter(Letter) | digit(Digit) | erase

// A card hears the letters that aren't on it too, or the next digit would go to the letter before.
const commands = commands_for(List.filled_by(alphabet_size, it => Letter(it)))

// It draws nothing, and listens for as long as it's on the page.
pub view Keyboard(work: solving) {
  var listener = shortcuts.Listener()

  // No element of ours is round all that can have the focus, so it's the document that listens.
  task listen_for_keys { document.on_keydown(event => hear(event), capture: true) }

  fn hear(event: KeyboardEvent) {
    if document.query_selector("dialog[open]") is not none { return }
    press = @listener.press(key_of(event), commands) else return
    event.prevent_default()
    match press {
      :letter(letter) => work.choose(letter)
      :digit(digit) => work.write(digit)
      :erase => work.erase()
    }
  }
}

// The card shows capitals, so people type a letter both with Shift and without.
fn commands_for(letters: [Letter]) -> List<Command<Press>> {
  letters.map(it => command(:letter(it), letter_name(it).lower_ascii()))
    + letters.map(it => command(:letter(it), "shift+{letter_name(it).lower_ascii()}"))
    + List.filled_by(10, it => command(:digit(Digit(it)), "{it}"))
    + [command(:erase, "backspace"), command(:erase, "delete")]
}

fn command(id: Press, keys: Str) -> Command<Press> {
  Command { id, label: keys, keys: shortcuts.Keys(keys) }
}

fn key_of(event: KeyboardEvent) -> KeyEvent {
  KeyEvent {
    key: event.key,
    code: event.code,
    shift: event.shift_key,
    ctrl: event.ctrl_key,
    alt: event.alt_key,
    meta: event.meta_key,
    repeat: event.repeat,
  }
}
