import ./helpers { day }

const reminder = `{"name": "Reminder", "action": "letter", "wait_days": 10}`

fn complaint(text: Str) -> Text {
  _ = parse(text) catch e { return "{e}" }
  "accepted"
}

fn with_stages(stages: Str) -> Text { `{"ladder": [` + stages + "]}" }

test "a policy needs only its ladder" {
  policy = parse(with_stages(reminder))
  expect policy == Policy { ladder: [Stage { name: "Reminder", action: :letter, wait_days: 10 }] }
  expect policy.find_stage(" REMINDER") == 0
  expect policy.find_stage("Final") is none
}

test "a policy that can't be followed is refused" {
  expect complaint(with_stages("")) == `"ladder": needs at least one stage`
  expect complaint(with_stages("{reminder}, {reminder.lower_ascii()}"))
    == `"ladder": has two stages with the same name`
  expect complaint(with_stages(reminder.replace("10", "0")))
    == `"ladder[0].wait_days": must be at least 1`
  expect complaint(with_stages(reminder.replace("Reminder", " ")))
    == `"ladder[0].name": can't be blank`
  expect complaint(`{"grace": 3, "ladder": [` + reminder + "]}").contains("grace")
}

fn with_text(action: Str, text: Str) -> Text {
  with_stages(reminder.replace(`"letter"`, "\"{action}\", \"text\": {text}"))
}

test "a mistake in a stage's text is refused, with the stage's name" {
  expect complaint(with_text("letter", `["{invoices}"]`)) == "accepted"
  for (action, text, reason) in [
    ("letter", `["{invoices}", "{totl}"]`, `has an unknown field, {totl}`),
    ("letter", `["{invoices}", ":-}"]`, "has a brace that isn't part of a field"),
    ("letter", `["See {invoices}"]`, `must have {invoices} alone on its line`),
    ("letter", "[]", `must have {invoices} exactly once`),
    ("call", `["{invoices}"]`, "isn't allowed, since it's a call"),
    ("hold", "[]", "isn't allowed, since it's a hold"),
  ] {
    expect complaint(with_text(action, text)) == "the text of Reminder {reason}"
  }
}

fn with_closed_days(entries: Str) -> Text {
  `{"closed_days": [` + entries + `], "ladder": [` + reminder + "]}"
}

test "closed days are weekdays in any case and dates, in any order and with repeats" {
  entries = `"2027-01-04", "SUNDAY", "saturday", "Sunday", "2027-01-04"`
  expect parse(with_closed_days(entries)).closed_days
    == ClosedDays { days: Set.of([:weekly(:saturday), :weekly(:sunday), :once(day(3))]) }
  expect parse(with_closed_days("")) == parse(with_stages(reminder))
}

test "a closed day that's neither a weekday nor a real date is quoted" {
  for entry in [`"2027-02-30"`, `"2027-7-5"`, `"Sat"`, `" Sunday"`, `""`, `"a\nb"`, "6", "null"] {
    expect complaint(with_closed_days(`"Monday", ` + entry + `, "Friday"`))
      == `"closed_days": ` + entry + " is neither a weekday nor a real date"
  }
}

test "six weekdays may be closed, but not seven" {
  six = `"Monday", "Tuesday", "Wednesday", "Friday", "saturday", "Sunday"`
  expect complaint(with_closed_days(six + `, "MONDAY", "2027-03-04"`)) == "accepted"
  expect complaint(with_closed_days(six + `, "Thursday"`))
    == `"closed_days": can't close all seven weekdays`
}
