// All of the player's work is saved through here. What the browser won't save is kept until the
// page is closed or reloaded, where a slot would only keep it for as long as its screen.
import json { Json }
import storage

// These are JSON. `shared` is what the browser had saved when the change was made.
data Unsaved { value: Text, shared: Text }

// There's one for each key whose latest save failed.
var unsaved = Map<Text, Unsaved>()

fn decoded<T: Json>(text: Str) -> T {
  json.try_decode<T>(text) else panic("it was encoded by `change`")
}

// `stored` is a slot for the same key. It's only read, since a slot whose save has failed stops
// following storage. If another tab saves while there's unsaved work, `join` makes one of the two.
// It's given what's saved, what's unsaved, and the saved value that they both went on from.
pub helper kept<T: Json + Copy + Owned>(key: Str, stored: storage.slot<T>, join: fn(T, T, T) -> T) {
  live writer = storage.slot(key, stored.value)

  pub live value: T = if @unsaved.get(key) is some(work) {
    join(stored.value, decoded<T>(work.value), decoded<T>(work.shared))
  } else {
    stored.value
  }

  // If `make_change` fails, nothing is saved or kept.
  pub fn change<E>(make_change: fn(edit T) fails E) fails E {
    stored.read_again()
    var next = copy @value
    make_change(edit next)
    @writer.set(next)
    if @writer.has_failed {
      @unsaved[key] = Unsaved { value: json.encode(next), shared: json.encode(stored.value) }
    } else {
      // It would hear of the save by itself, but not before the caller goes on.
      stored.read_again()
      _ = @unsaved.swap_remove(key)
    }
  }
}
