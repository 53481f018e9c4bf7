// All of the player's work is saved through here. What the browser won't save is kept until the
// page is closed or reloaded, where a slot would only keep it for as long as its screen.
import json { Json }
import storage

// These are JSON. `shared` is what the browser had saved when the change was made.
data Unsaved { value: Text, shared: Text }

// There's one for each key that has work waiting to be saved.
var unsaved = Map<Text, Unsaved>()
var is_warning_dismissed = false

// A slot's own notice only goes when that very slot saves, and a slot doesn't outlast its screen.
pub view Warning() {
  if not @unsaved.is_empty() and not @is_warning_dismissed {
    <div class="unsaved" role="alert">
      <span>"Your changes couldn't be saved on this device."</span>
      <button class="link" on.click={@is_warning_dismissed = true}>"Dismiss"</button>
    </div>
  }
}

fn decoded<T: Json>(text: Str) -> T {
  json.try_decode<T>(text) else panic("it was encoded by `change`")
}

// `stored` is a slot for the same key. It's only read, since a slot whose save has failed stops
// following storage. If another tab saves while there's unsaved work, `join` makes one of the two.
// It's given what's saved, what's unsaved, and the saved value that they both went on from.
pub helper kept<T: Json + Copy + Equal + Owned>(
  key: Str,
  stored: storage.slot<T>,
  join: fn(T, T, T) -> T,
) {
  live writer = storage.slot(key, stored.value, shows_notice: false)

  pub live value: T = if @unsaved.get(key) is some(work) {
    join(stored.value, decoded<T>(work.value), decoded<T>(work.shared))
  } else {
    stored.value
  }

  // Another tab, or `save_alone`, may have saved all that was waiting.
  task forget_what_is_saved {
    restart on stored.value

    if @value == stored.value { _ = @unsaved.swap_remove(key) }
  }

  // If `make_change` fails, nothing is saved or kept.
  pub fn change<E>(make_change: fn(edit T) fails E) fails E { change_after(_ => true, make_change) }

  // `save_first` saves whatever the new value mustn't be saved without, and says whether it could.
  pub fn change_after<E>(save_first: fn(T) -> Bool, make_change: fn(edit T) fails E) fails E {
    stored.read_again()
    var next = copy @value
    make_change(edit next)
    if save_first(next) { _ = save(next) }
    keep_unless_saved(next)
  }

  // Saves just this change, and leaves other unsaved work waiting. Returns whether it's saved.
  // Making the change twice has to be the same as making it once.
  pub fn save_alone(make_change: fn(edit T)) -> Bool {
    stored.read_again()
    var next = copy stored.value
    make_change(edit next)
    if next == stored.value or save(next) { return true }
    next = copy @value
    make_change(edit next)
    keep_unless_saved(next)
    false
  }

  fn save(next: T) -> Bool {
    @writer.set(next)

    // It would hear of the save by itself, but not before the caller goes on.
    stored.read_again()
    not @writer.has_failed
  }

  fn keep_unless_saved(next: T) {
    if next == stored.value {
      _ = @unsaved.swap_remove(key)
    } else {
      if not @unsaved.has(key) { @is_warning_dismissed = false }
      @unsaved[key] = Unsaved { value: json.encode(next), shared: json.encode(stored.value) }
    }
  }
}
