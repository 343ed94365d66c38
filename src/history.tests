import ./helpers { day }

const header = "date,customer,event,invoice,amount,due,check,stage\n"

fn complaint(text: Str) -> Text {
  _ = parse(text) catch e { return e.message }
  "accepted"
}

test "each kind of row is read" {
  entries = parse(
    header + """
      2027-01-01,Acme,invoice,A,100.5,2027-01-31,,
      2027-01-01,Acme,payment,A,10,,7,
      2027-01-01,Acme,credit,,1,,,
      2027-01-01,Acme,bounce,,,,7,
      2027-01-01,Acme,dispute,A,,,,
      2027-01-01,Acme,resolved,A,,,,
      2027-01-01,Acme,promise,,20,2027-01-03,,
      2027-01-01,Acme,sent,,,,,Final
      2027-01-01,Acme,released,,,,,
      """
  )
  expect entries.map(entry => entry.event) == [
    :invoice("A", 100.50, day(30)),
    :payment(10, "A", "7"),
    :payment(1, none, none),
    :bounce("7"),
    :dispute("A", none),
    :resolved("A"),
    :promise(20, day(2)),
    :sent("Final"),
    :released,
  ]
}

test "a spreadsheet's habits are accepted" {
  text = "\u{feff}Note,Customer,Date,Event,Invoice,Amount,Due,Check,Stage\r\n,,,,,,,,\r\n"
    + "by post,\"Lee, Ann\", 2027-01-02 ,payment, ,5,,,\r\n"
  expect parse(text)
    == [Entry { date: day(1), customer: "Lee, Ann", event: :payment(5, none, none), line: 3 }]
}

test "a bad row is refused, with its line" {
  for (row, message) in [
    ("2027-01-01,Acme,invoice,A,5,,,", "due: is needed for this event"),
    ("2027-01-01,Acme,promise,A,5,2027-01-09,,", "invoice: must be empty for this event"),
    ("2027-01-01,Acme,payment,,0,,,", "amount: must be more than 0"),
    ("2027-01-01,Acme,payment,,-5,,,", "amount: must be more than 0"),
    ("2027-01-01,Acme,payment,,1.005,,,", "amount: must be a number with at most 2 decimal places"),
    (
      "2027-01-01,Acme,payment,,1,200.00,,,",
      "a row has a different number of cells than the header",
    ),
    ("2027-02-30,Acme,payment,,5,,,", "date: must be a date, such as 2026-01-02"),
    ("2027-01-01, ,payment,,5,,,", "customer: can't be blank"),
  ] {
    expect complaint(header + row) == "{message}, on line 2"
  }

  expect complaint(header + "2027-01-01,Acme,refund,,5,,,").starts_with("event: must be one of")
  expect complaint("") == "there's no date column, on line 1"
  expect complaint(header.replace("check", "cheque")) == "there's no check column, on line 1"
}

test "a damaged history is read or refused, without a panic" (position: u16, new_byte: u8?) {
  var input = concat([header, "2027-01-01,\"Acme\",invoice,A,100.50,2027-01-31,,\n"])
  at = Int(position) % input.size
  if new_byte is some(byte) { input[at] = byte } else { input.truncate(at) }
  _ = complaint(input.utf8_lossy())
}

const header_with_note = "date,customer,event,invoice,amount,due,check,stage,note\n"

test "ditto marks in two notes don't hide a payment" {
  expect complaint(
    header_with_note + """
      2027-01-01,Acme,invoice,A,100,2027-01-31,,,by post
      2027-01-01,Acme,invoice,B,100,2027-01-31,,,"
      2027-01-02,Acme,payment,,200,,,,"
      """
  ) == "a quote runs on into a later row, on line 3"
}

test "a note can have several lines, with dates and commas" {
  row = "2027-01-01,Acme,payment,,5,,,,\"They called on\n2026-12-30, and again, twice\"\n"
  expect parse(header_with_note + row + row).map(entry => entry.line) == [2, 4]
}

table Note  | cell: Str {
  empty     | ""
  quoted    | "\"late, again\""
  two_lines | "\"late,\nagain\""
  ditto     | "\""
  unclosed  | "\"rush"
  inches    | "pipe 12\""
}

type Column = Int where 0 <= it <= 8

fn with_note(row: Str, column: Column, note: Str) -> Text {
  var cells: List<Text> = row.split(',').map(cell => "{cell}")
  cells.insert(column, note)
  cells.join(",")
}

test "no row goes missing, whatever is typed in the notes" (
  column: Column,
  notes: [Note; 4],
  is_crlf: Bool,
) {
  var lines: List<Text> = [with_note(header.trim(), column, "note")]
  for at, note in notes {
    lines.push(with_note("2027-01-0{at + 1},Acme,payment,,{at + 1},,,", column, note.cell))
  }

  entries = parse(lines.join(if is_crlf { "\r\n" } else { "\n" })) catch _ {
    expect notes.any(note => note is :ditto | :unclosed | :inches)
    return
  }

  expect entries.map(entry => (entry.date, entry.event))
    == List.filled_by(4, at => (day(at), Event.payment(Amount.units(100 * (at + 1)), none, none)))
}

type Line = Int where 0 <= it <= 3  // The header is 0.

// A header and some payments, with two columns of notes. `note` gives each line's two cells.
fn with_two_notes(payments: Line, columns: [Column; 2], note: fn(Int, Int) -> Text) -> Text {
  var text = ""
  for at in 0..=payments {
    row: Text = if at == 0 { header.trim() } else { "2027-01-0{at},Acme,payment,,{at},,," }
    var cells: List<Text> = row.split(',').map(cell => "{cell}")
    for which, column in columns { cells.insert(column, note(at, which)) }
    text += cells.join(",") + "\n"
  }

  text
}

test "two stray quotes stop the run at the first one's line, wherever they are" (
  columns: [Column; 2],
  are_dittos: Bool,
) {
  for last in 1..=3 {
    for (first, opens_in, closes_in) in [(0, 0, 0), (0, 0, 1), (0, 1, 0), (1, 0, 0), (1, 1, 0)] {
      for second in first + 1..=last {
        text = with_two_notes(last, columns, (line, note) => {
          if (line, note) == (first, opens_in) {
            return if are_dittos { `"` } else { `"rush` }
          }

          if (line, note) == (second, closes_in) {
            return if are_dittos { `"` } else { `12"` }
          }

          "note {line}.{note}"
        })

        expect complaint(text).ends_with(", on line {first + 1}")
      }
    }
  }
}

table Heading | cell: Str {
  plain       | "note"
  two_lines   | "\"note,\nif any\""
  dated       | "\"balance at\n2026-12-31\""
  event       | "credit"
  example     | "\"such as\n2027-01-01, payment\""
}

test "a heading of several lines is accepted in any column" (
  columns: [Column; 2],
  headings: [Heading; 2],
  payments: Line,
) {
  text = with_two_notes(payments, columns, (line, note) => {
    if line > 0 or (note == 1 and headings[0] == headings[1]) { return "" }
    headings[note].cell
  })

  expect parse(text).size == payments
}

test "a new row has the file's own columns and line ending" {
  ending = each("\n", "\r\n")
  text = "\u{feff}Stage,\"Our\nnote\", Customer ,Date,Event,Invoice,Amount,Due,Check,,{ending}"
    + ",\"a\r\nb\",Acme,2027-01-01,payment,,5,,,x,y"
  rows = [SentRow { date: day(1), customer: `Oak, "Ash"`, stage: "=Final" }]
  added = `=Final,,"Oak, ""Ash""",2027-01-02,sent,,,,,,` + ending
  expect with_rows(text, rows) == text + ending + added
  expect with_rows(text + ending, rows) == text + ending + added
  expect with_rows(text + ending + ending, rows) == text + ending + ending + added
  expect with_rows(text, []) == text
}

table Mark        | text: Str {
  letter          | "é"
  comma           | ","
  quote           | "\""
  space           | " "
  line_feed       | "\n"
  carriage_return | "\r"
  form_feed       | "\u{c}"
}

fn name_with(marks: [Mark]) -> Text { "A{marks.map(mark => mark.text).join("")}Z" }

test "new rows read back after the old ones, whatever is in their names" (
  order: [u8; 9],
  names: [([Mark; 3], [Mark; 3]); 2],
  is_crlf: Bool,
  has_last_ending: Bool,
) {
  columns = List.filled_by(9, at => at).sorted_by(at => order[at])
  ending = if is_crlf { "\r\n" } else { "\n" }
  lines = [header_with_note.trim(), "2027-01-01,Acme,payment,,5,,,,late"].map(line => {
    cells = line.split(',').list()
    columns.map(at => "{cells[at]}").join(",")
  })

  text = lines.join(ending) + if has_last_ending { ending } else { "" }
  rows = names.map(each => SentRow {
    date: day(1),
    customer: name_with(each.0),
    stage: name_with(each.1),
  })

  entries = parse(with_rows(text, rows))
  expect entries[..1] == parse(text)
  expect entries[1..].map(entry => Entry { ..entry, line: 0 })
    == rows.map(row => Entry { date: row.date, customer: row.customer, event: :sent(row.stage) })
}
