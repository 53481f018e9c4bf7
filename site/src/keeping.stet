// All of the player's work is saved through here. What the browser won't save waits in a backlog
// until the page is closed or reloaded, where a slot would only keep it for as long as its screen.
import json { Json }
import storage

// These are JSON. `value` has all the changes that couldn't be saved, and `shared` is what the
// browser had saved when the last of them was made.
data Backlog { value: Text, shared: Text }

// There's one for each key that has work waiting to be saved.
var backlogs = Map<Text, Backlog>()
var is_warning_dismissed = false

// A slot's own notice only goes when that very slot saves, and a slot doesn't outlast its screen.
pub view Warning() {
  if not @backlogs.is_empty() and not @is_warning_dismissed {
    <div class="unsaved" role="alert">
      <span>"Your changes couldn't be saved on this device."</span>
      <button class="link" on.click={@is_warning_dismissed = true}>"Dismiss"</button>
    </div>
  }
}

fn decoded<T: Json>(text: Str) -> T {
  json.try_decode<T>(text) else panic("it was encoded by `keep_unless_saved`")
}

// The work that's kept under one key, which is `blank` to begin with. Each way of saving makes a
// change to the newest work, and adds it to the backlog if the browser won't save it.
//
// If another tab saves while there's a backlog, `join` makes one of the two. It's given what's
// saved, what's unsaved, and the saved value that they both went on from.
pub helper kept<T: Json + Copy + Equal + Owned>(key: Str, blank: T, join: fn(T, T, T) -> T) {
  // A slot whose save has failed stops following storage, so the one that's read never saves.
  live reader = storage.slot(key, blank)
  live writer = storage.slot(key, blank, shows_notice: false)

  // What a reload would leave.
  pub live saved: T = @reader.value

  // What the player sees, which includes the backlog.
  pub live value: T = if @backlogs.get(key) is some(backlog) {
    join(@saved, decoded<T>(backlog.value), decoded<T>(backlog.shared))
  } else {
    @saved
  }

  // Another tab, or `save_without_backlog`, may have saved all that was waiting.
  task forget_what_is_saved {
    restart on @saved

    if @value == @saved { _ = @backlogs.swap_remove(key) }
  }

  // Takes in any save that this tab hasn't heard of yet.
  pub fn read_again() { @reader.read_again() }

  // If `make_change` fails, nothing is saved or kept.
  pub fn save_with_backlog<E>(make_change: fn(edit T) fails E) fails E {
    save_with_backlog_after(_ => true, make_change)
  }

  // `save_first` saves whatever the new value mustn't be saved without, and says whether it could.
  pub fn save_with_backlog_after<E>(save_first: fn(T) -> Bool, make_change: fn(edit T) fails E)
      fails E {
    read_again()
    var next = copy @value
    make_change(edit next)
    if save_first(next) { _ = write(next) }
    keep_unless_saved(next)
  }

  // Returns whether the change is saved. If it isn't, it's made to the backlog as well, so making
  // it twice has to be the same as making it once.
  pub fn save_without_backlog(make_change: fn(edit T)) -> Bool {
    read_again()
    var next = copy @saved
    make_change(edit next)
    if next == @saved or write(next) { return true }
    next = copy @value
    make_change(edit next)
    keep_unless_saved(next)
    false
  }

  fn write(next: T) -> Bool {
    @writer.set(next)

    // The reader would hear of the save by itself, but not before the caller goes on.
    read_again()
    not @writer.has_failed
  }

  fn keep_unless_saved(next: T) {
    if next == @saved {
      _ = @backlogs.swap_remove(key)
    } else {
      if not @backlogs.has(key) { @is_warning_dismissed = false }
      @backlogs[key] = Backlog { value: json.encode(next), shared: json.encode(@saved) }
    }
  }
}
