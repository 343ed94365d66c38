// Reads a history from CSV, as a spreadsheet saves it, and adds rows to one.
part stray_quotes

import csv
import time { Date }
import ./events { Entry, Event }
import ./money { Amount }
import ./policy { Name }

// The message says which line is at fault.
pub data Unreadable { message: Text }

// The columns that each kind of row may fill in. Any other would be ignored, and a row such as a
// promise for just one invoice would then be taken to mean something else.
table Kind | columns: Str {
  invoice  | "invoice amount due"
  payment  | "amount invoice check"
  credit   | "amount invoice"
  bounce   | "check"
  dispute  | "invoice amount"
  resolved | "invoice"
  promise  | "amount due"
  sent     | "stage"
  released | ""
}

const detail_columns: List<Text> = ["invoice", "amount", "due", "check", "stage"]
const all_columns: List<Text> = ["date", "customer", "event"] + detail_columns

data Row {
  date: Date,
  customer: Name,
  event: Kind,
  invoice: Text?,
  amount: Amount?,
  due: Date?,
  check: Text?,
  stage: Text?,
}

Row is csv.Csv

data BadRow { line: Size, reason: Text }

BadRow is Shown {
  fn text(self) -> Text { "{@reason}, on line {@line}" }
}

// The first row names the columns, in any order. Columns of the bookkeeper's own are left alone.
pub fn parse(text: Str) -> List<Entry> {
  read_entries(text) catch e { fail Unreadable { message: "{e}" } }
}

fn column_name(heading: Str) -> Text { heading.trim().lower_ascii() }

fn read_header(text: Str) -> csv.Reader {
  refuse_stray_quotes_in_header(text)
  var reader = csv.named_reader(text, ',')
  reader.rename_columns(column_name)
  for column in all_columns {
    if not reader.names.has(column) {
      fail BadRow { line: 1, reason: "there's no {column} column" }
    }
  }

  reader
}

fn read_entries(text: Str) -> List<Entry> {
  var reader = read_header(text), entries = List<Entry>()
  while reader.next() {
    if reader.row.all(cell => cell.is_blank()) { continue }
    refuse_stray_quotes(reader)
    row = reader.decode<Row>(csv.RecordOptions { trim_cells: true })
    for column in detail_columns {
      is_filled = reader.get(column) is some(cell) and not cell.is_blank()
      if is_filled and not row.event.columns.words().has(column) {
        fail BadRow { line: reader.line, reason: "{column}: must be empty for this event" }
      }
    }

    event = row.to_event() catch Missing(missing) {
      fail BadRow { line: reader.line, reason: "{missing.column}: is needed for this event" }
    }

    entries.push(Entry { date: row.date, customer: row.customer, event, line: reader.line })
  }

  entries
}

data Missing { column: Text }

fn needed<T: Copy + Owned>(cell: T?, column: Str) -> T { cell else fail Missing { column } }

fn Row.to_event(self) -> Event {
  match @event {
    :invoice =>
      :invoice(needed(@invoice, "invoice"), needed(@amount, "amount"), needed(@due, "due"))
    // A credit note is a payment that can't bounce.
    :payment | :credit => :payment(needed(@amount, "amount"), @invoice, @check)
    :bounce => :bounce(needed(@check, "check"))
    :dispute => :dispute(needed(@invoice, "invoice"), @amount)
    :resolved => :resolved(needed(@invoice, "invoice"))
    :promise => :promise(needed(@amount, "amount"), needed(@due, "due"))
    :sent => :sent(needed(@stage, "stage"))
    :released => :released
  }
}

pub data SentRow { date: Date, customer: Text, stage: Text }

// Takes a history that `parse` accepts.
pub fn with_rows(text: Str, rows: [SentRow]) -> Text {
  // Every byte stays.
  claim if succeeds { result.starts_with(text) }

  if rows.is_empty() { return text }
  columns = read_header(text).names
  is_crlf = header_ends_in_crlf(text)
  var writer = csv.Writer.for_programs(',', if is_crlf { :crlf } else { :lf })
  for row in rows { writer.write_row(columns.map(column => row.cell(column))) }

  missing_ending = if text.ends_with("\n") { "" } else if is_crlf { "\r\n" } else { "\n" }
  text + missing_ending + writer.take_text()
}

fn SentRow.cell(self, column: Str) -> Text {
  match column {
    "date" => "{@date}"
    "customer" => @customer
    "event" => Kind.sent.name
    "stage" => @stage
    else => ""
  }
}

// A line break in a quoted heading doesn't count, since a spreadsheet writes that as a bare LF.
fn header_ends_in_crlf(text: Str) -> Bool {
  var is_quoted = false
  for at, byte in text.bytes {
    if byte == '"' { is_quoted = not is_quoted }
    if byte == '\n' and not is_quoted { return text.bytes[..at].ends_with("\r") }
  }

  false
}
