// A letter's wording: lines of the bookkeeper's own words, with fields in braces.

pub type Field = customer | date | total | pay_by | last_date | disputed | promised | promised_by

pub type Piece = words(Text) | field(Field)

pub type Line = invoices | pieces(List<Piece>)

pub type Wording { lines: List<Line> }
  claim @lines.count(line => line is :invoices) == 1

pub type Mistake = unknown_field(Text) | stray_brace | invoices_not_alone | invoices_not_once

pub Mistake is Shown {
  fn text(self) -> Text {
    match self {
      :unknown_field(name) => "has an unknown field, \{{name}}"
      :stray_brace => "has a brace that isn't part of a field"
      :invoices_not_alone => `must have {invoices} alone on its line`
      :invoices_not_once => `must have {invoices} exactly once`
    }
  }
}

pub fn parse(text: [Text]) -> Wording {
  lines = text.map(line => parse_line(line))
  if lines.count(line => line is :invoices) != 1 { fail Mistake.invoices_not_once }
  Wording { lines }
}

fn parse_line(line: Str) -> Line {
  if line == `{invoices}` { return :invoices }
  parts = line.split('{').list()
  var pieces: List<Piece> = [parse_words(parts[0])]
  for part in parts[1..] {
    (field, after) = parse_field(part)
    pieces.push(:field(field))
    pieces.push(parse_words(after))
  }

  :pieces(pieces)
}

// Takes what follows an opening brace, and returns its field and the words after that.
fn parse_field(part: Str) -> (Field, Str) {
  (name, some(after)) = part.cut('}') else fail Mistake.stray_brace
  if name == "invoices" { fail Mistake.invoices_not_alone }
  (Field.from_name(name) else fail Mistake.unknown_field(name), after)
}

// Mistakes are passed over, since a policy that's built in code hasn't been checked for them.
pub fn has_field(text: [Text], wanted: Field) -> Bool {
  text.any(line => {
    (_, some(rest)) = line.cut('{') else return false
    rest.split('{').any(part => (parse_field(part).0 == wanted) catch _ { false })
  })
}

fn parse_words(words: Str) -> Piece {
  if words.has('}') { fail Mistake.stray_brace }
  :words(words)
}

// `invoices` is whole lines. Neither it nor a value is searched for fields.
pub fn Wording.fill(self, invoices: Str, value: pure fn(Field) -> Text?) -> Text {
  var letter = ""
  for line in @lines {
    match line {
      :invoices => letter += invoices
      :pieces(pieces) => if fill_line(pieces, value) is some(filled) { letter += filled }
    }
  }

  letter
}

fn fill_line(pieces: [Piece], value: pure fn(Field) -> Text?) -> Text? {
  // A line is left out just when one of its fields has no value.
  claim (result is none) == any piece in pieces { piece is :field(field) and value(field) is none }

  var line = ""
  for piece in pieces {
    match piece {
      :words(words) => line += words
      :field(field) => line += try value(field)
    }
  }

  line + "\n"
}
