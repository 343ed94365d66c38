// Finds the stray quotes that would hide some of a history's rows.
part of history

const quote_runs_on = "a quote runs on into a later row"

// The header is read as a plain row here, since a stray quote can garble its names.
fn refuse_stray_quotes_in_header(text: Str) {
  var plain = csv.reader(text, ',')
  if not plain.next() { return }
  refuse_stray_quotes(plain)
  if spills_a_row(plain.row) { fail BadRow { line: plain.line, reason: quote_runs_on } }
}

fn refuse_stray_quotes(reader: csv.Reader) {
  if reader.row.any(cell => hides_a_row(cell, reader.row.size)) {
    fail BadRow { line: reader.line, reason: quote_runs_on }
  }
}

// Stray quotes in two rows, such as ditto marks, make one cell of all that's between them. That's
// valid CSV, and only differs from a note of several lines by holding a whole row's cells.
fn hides_a_row(cell: Str, columns: Size) -> Bool {
  if not cell.has('\n') { return false }
  parts = cell.replace("\n", ",").split(',').map(part => "{part.trim()}")
  parts.size > columns and parts.any(part => Kind.from_name(part) is not none)
}

// If the second quote is in an earlier column than the first, the rest of its row makes extra
// cells. Any other row is then too long, but the header just seems to have more headings after
// ours.
fn spills_a_row(headings: [Text]) -> Bool {
  names = headings.map(column_name)
  last = all_columns.filter_map(column => names.find(column)).max() else return false
  rest = headings[last + 1..].join(",")
  hides_a_row(rest, all_columns.size)
    and rest.replace("\n", ",").split(',').any(part => Date.parse(part.trim()) is not none)
}
