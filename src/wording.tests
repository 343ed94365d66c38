// Only the customer and the total have values.
fn filled(lines: [Text], customer: Str = "Acme") -> Text {
  parse(lines).fill("  \{total} table\n", field => match field {
    :customer => "{customer}"
    :total => "5.00"
    else => none
  })
}

test "fields are filled in, and a line with an empty one is left out" {
  expect filled([`{customer}{customer}:`, "", `{invoices}`, `{total} less {disputed}`, `€{total}.`])
    == "AcmeAcme:\n\n  \{total} table\n€5.00.\n"
}

test "a value is printed as it is" {
  name = each(`{total}`, `{invoices}`, `{disputed}`, `}{`)
  expect filled([`{customer}`, `{invoices}`], name) == "{name}\n  \{total} table\n"
}

test "a brace has to be part of a known field" {
  line = each(`{`, `}`, `{total`, `total}`, `{{total}}`, `{total}}`, `}total{`, `{a{total}`)
  expect parse([`{invoices}`, line]) fails :stray_brace

  name = each("totl", "Total", " total", "")
  expect parse([`{invoices}`, "\{{name}}"]) fails :unknown_field(_)
}

test "the invoices come once, alone on their line" {
  expect parse([]) fails :invoices_not_once
  expect parse([`{total}`]) fails :invoices_not_once
  expect parse([`{invoices}`, `{invoices}`]) fails :invoices_not_once

  line = each(` {invoices}`, `{invoices}.`, `{invoices}{invoices}`)
  expect parse([line]) fails :invoices_not_alone
  expect parse([`{invoices}`, line]) fails :invoices_not_alone
}

test "a field is found on any line, whatever mistakes are beside it" {
  expect has_field(
    [`{invoices}`, each(`{pay_by}`, `{total}{pay_by}.`, `{totl} {{pay_by}}`)],
    :pay_by,
  )
  expect not has_field([`{invoices}`, each(`pay_by}`, `{pay_by`, `{total} pay_by}`)], :pay_by)
}
