const reminder = `{"name": "Reminder", "action": "letter", "wait_days": 10}`

fn complaint(text: Str) -> Text {
  _ = parse(text) catch e { return "{e}" }
  "accepted"
}

fn with_stages(stages: Str) -> Text { `{"ladder": [` + stages + "]}" }

test "a policy needs only its ladder" {
  policy = parse(with_stages(reminder))
  expect policy == Policy { ladder: [Stage { name: "Reminder", action: :letter, wait_days: 10 }] }
  expect policy.find_stage(" REMINDER") == 0
  expect policy.find_stage("Final") is none
}

test "a policy that can't be followed is refused" {
  expect complaint(with_stages("")) == `"ladder": needs at least one stage`
  expect complaint(with_stages("{reminder}, {reminder.lower_ascii()}"))
    == `"ladder": has two stages with the same name`
  expect complaint(with_stages(reminder.replace("10", "0")))
    == `"ladder[0].wait_days": must be at least 1`
  expect complaint(with_stages(reminder.replace("Reminder", " ")))
    == `"ladder[0].name": can't be blank`
  expect complaint(`{"grace": 3, "ladder": [` + reminder + "]}").contains("grace")
}

fn with_text(action: Str, text: Str) -> Text {
  with_stages(reminder.replace(`"letter"`, "\"{action}\", \"text\": {text}"))
}

test "a mistake in a stage's text is refused, with the stage's name" {
  expect complaint(with_text("letter", `["{invoices}"]`)) == "accepted"
  for (action, text, reason) in [
    ("letter", `["{invoices}", "{totl}"]`, `has an unknown field, {totl}`),
    ("letter", `["{invoices}", ":-}"]`, "has a brace that isn't part of a field"),
    ("letter", `["See {invoices}"]`, `must have {invoices} alone on its line`),
    ("letter", "[]", `must have {invoices} exactly once`),
    ("call", `["{invoices}"]`, "isn't allowed, since it's a call"),
    ("hold", "[]", "isn't allowed, since it's a hold"),
  ] {
    expect complaint(with_text(action, text)) == "the text of Reminder {reason}"
  }
}
