// A card's grade, as it's stamped on the card and in the box.
import ../rules/audit/puzzle { Puzzle }
import ../rules/card/grade

pub view GradeBadge(puzzle: Puzzle, ...small) {
  live graded = grade.of(puzzle)

  <small class="grade {@graded.name}" ...>{@graded.title}</small>
}
