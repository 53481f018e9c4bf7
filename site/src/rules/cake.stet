// The three cakes, with the best first.

// `noun` is what a cake is called in the middle of a sentence.
pub table Cake | noun: Str {
  gateau       | "gateau"
  battenberg   | "Battenberg"
  seed_cake    | "seed cake"
}

pub fn Cake.title(self) -> Text { @noun[..1].upper_ascii() + @noun[1..] }

expect Cake.all.map(cake => cake.title()) == ["Gateau", "Battenberg", "Seed cake"]
