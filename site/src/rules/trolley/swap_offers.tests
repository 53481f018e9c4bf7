import ../helpers { word_of }

fn offered(typed: Str) -> Text {
  on_trolley = ["TEN", "NEST", "SEED", "SETTLE"].map(text => word_of(text))
  offers(typed, on_trolley).map(it => it.text()).join(" ")
}

test offered {
  "sc"      => "SCALE SCONE SCORE"
  " Sc "    => "SCALE SCONE SCORE"
  "se"      => "SEA SEAL SEASON SEAT SELL SELLER SEND SENSE"
  "set"     => "SET"
  "ten"     => "TENDER"
  "scone"   => "SCONE"
  "one"     => "ONE"
  "nest"    => ""
  "s c"     => ""
  "trolley" => ""
  ""        => ""
  "  "      => ""
}

test "every word can be typed in either case, with any kind of space around it" {
  for one in vocabulary.words {
    for typed in [one.text(), " {one.text().lower_ascii()} ", "\u{a0}{one.text()}\t"] {
      expect typed_word(typed) == one and offers(typed, [])[0] == one
    }
  }
}
