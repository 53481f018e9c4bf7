// The working sheet, with a row of values for each letter and each carry.
import ../rules/card/grudge_reasons { rows_concerned }
import ../rules/card/sheet { Row, Standing }
import ../rules/column { column_name }
import ../rules/key { Digit }
import ../rules/word { letter_name }
import ./solving { solving }

table standing_name(standing: Standing) -> Str {
  :left        => "left"
  :struck      => "struck"
  :taken       => "taken"
  :passed_over => "passed over"
}

pub view SheetView(work: solving, ...section) {
  <section class="sheet" aria-label="Working sheet" ...>
    for at, row in work.sheet.rows() key at { <SheetRow work={work} row={row}/> }
    <p class="legend" aria-hidden="true">
      <span class="left">"left"</span>
      <span class="struck">"struck"</span>
      <span class="taken">"taken"</span>
    </p>
  </section>
}

view SheetRow(work: solving, row: Row) {
  label = match row {
    :letter(letter) => letter_name(letter)
    :carry(into) => "Carry into the {column_name(into)}"
  }

  <div
    class="line"
    class.written={work.sheet.written(row) is not none}
    class.concerned={work.hint is some(hint) and rows_concerned(hint).has(row)}
    role="group"
    aria-label={label}
  >
    match row {
      :letter(_) => <b class="name">{label}</b>
      :carry(into) => <span class="carry">
        "Carry into the " <span class="name">{column_name(into)}</span>
      </span>
    }
    for value in row.values().list() {
      standing = work.sheet.standing(row, value)
      <button
        class="plain value {standing.name}"
        class.for-good={work.sheet.struck_for_good(row).has(value)}
        aria-label="{label}: {value}, {standing_name(standing)}"
        disabled={not work.sheet.may_tap(row, value)}
        on.click={work.tap(row, value)}
      >
        {value}
      </button>
    }
  </div>
}
