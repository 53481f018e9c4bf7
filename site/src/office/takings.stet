// What the player has to show for this trolley: the plate, and the day book.
import fields
import extra/data_table
import ../art/cakes { Cherry, Slice }
import ../rules/cake { Cake }
import ../rules/trolley/cherries
import ../rules/trolley/daybook { Entry, most_solutions_for_battenberg }
import ./sitting { sitting }

const rows_on_a_page = 10

pub view Takings(play: sitting) {
  <div class="takings"><Plate play={play}/><Book play={play}/></div>
}

fn tariff(cake: Cake) -> Text {
  match cake {
    :gateau => "Exactly one solution"
    :battenberg => "2 to {most_solutions_for_battenberg} solutions"
    :seed_cake => "{most_solutions_for_battenberg + 1} or more"
  }
}

view Plate(play: sitting) {
  <section aria-labelledby="plate">
    <h2 id="plate">"Your plate"</h2>
    <ul class="helpings">
      for cake in Cake.all {
        slices = play.book.slices_of(cake)
        <li class.none={slices == 0}>
          <div><b>"{cake.title()} × {slices}"</b><small>{tariff(cake)}</small></div>
          <div class="pile">
            for _ in 0..max(1, slices) { <span><Slice cake={cake} width="76"/></span> }
          </div>
        </li>
      }
    </ul>
  </section>
}

data Row { place: Int, sum: Text, solutions: Int, cake: Text }
Row is fields.Fields

fn row_for(place: Int, entry: Entry) -> Row {
  Row {
    place,
    sum: entry.sum.spaced(),
    solutions: entry.solutions,
    cake: entry.cake?.title() else "None",
  }
}

view Book(play: sitting) {
  live entries = play.book.entries
  live rows = List.filled_by(@entries.size, at => row_for(at + 1, @entries[at]))
  live columns = [
    data_table.column("place", "No."),
    data_table.column("sum", "Sum"),
    data_table.column("solutions", "Solutions"),
    data_table.column("cake", "Cake", sortable: false),
  ]
  var query = data_table.Query { page_size: rows_on_a_page }
  live table = data_table.table(
    @rows,
    row => row.sum,
    @columns,
    query: @query,
    default_sort: "-place",
    on.query: @query = value,
  )

  <section class="book" aria-labelledby="book">
    <h2 id="book">"The day book"</h2>
    <data_table.Table
      table={@table}
      label="Audited sums"
      empty="Each sum that you have audited is entered here."
      cards={false}
    >
      view cell(row, field) {
        sum = @entries.get(row.place - 1)?.sum else return
        if field == "sum" {
          <button class="link again" on.click={play.copy_out(sum)}>{row.sum}</button>
          if row.solutions != 1 and cherries.is_one_word_from(sum, play.unfound) {
            <span class="cherry" role="img" aria-label="One word away"><Cherry/></span>
          }
        } else {
          "{@table.cell_text(row, field)}"
        }
      }
    </data_table.Table>
    <p class="legend">
      <Cherry/>"A cherry marks a sum that’s one word away from a gateau you haven’t found."
    </p>
    if @rows.size > rows_on_a_page { <data_table.Footer table={@table}/> }
  </section>
}
