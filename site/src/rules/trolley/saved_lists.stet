// Joining a list that the browser has saved with a copy of it that couldn't be saved.

// Either list may have what the other lacks, since another tab may have saved meanwhile. A text
// can come more than once, as a hint's does, and then the list with more of it counts.
pub fn joined(saved: [Text], unsaved: [Text]) -> List<Text> {
  claim every text: Text {
    times_in(result, text) == max(times_in(saved, text), times_in(unsaved, text))
  }

  claim result.size >= saved.size and result[..saved.size] == saved
  claim if unsaved.is_empty() { result == saved }

  var both: List<Text> = saved
  for at, text in unsaved {
    invariant every one: Text {
      times_in(both, one) == max(times_in(saved, one), times_in(unsaved[..at], one))
    }

    if times_in(both, text) <= times_in(unsaved[..at], text) { both.push(text) }
  }

  both
}

fn times_in(texts: [Text], text: Text) -> Int { texts.count(it => it == text) }

test joined {
  [], []                           => []
  ["a", "b"], ["a", "b", "c", "b"] => ["a", "b", "c", "b"]
  ["a", "d"], ["a", "c"]           => ["a", "d", "c"]
  ["a", "a"], ["a"]                => ["a", "a"]
}
