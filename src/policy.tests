const reminder = `{"name": "Reminder", "action": "letter", "wait_days": 10}`

fn complaint(text: Str) -> Text {
  _ = parse(text) catch e { return "{e}" }
  "accepted"
}

fn with_stages(stages: Str) -> Text { `{"ladder": [` + stages + "]}" }

test "a policy needs only its ladder" {
  policy = parse(with_stages(reminder))
  expect policy == Policy { ladder: [Stage { name: "Reminder", action: :letter, wait_days: 10 }] }
  expect policy.find_stage(" REMINDER") == 0
  expect policy.find_stage("Final") is none
}

test "a policy that can't be followed is refused" {
  expect complaint(with_stages("")) == `"ladder": needs at least one stage`
  expect complaint(with_stages("{reminder}, {reminder.lower_ascii()}"))
    == `"ladder": has two stages with the same name`
  expect complaint(with_stages(reminder.replace("10", "0")))
    == `"ladder[0].wait_days": must be at least 1`
  expect complaint(with_stages(reminder.replace("Reminder", " ")))
    == `"ladder[0].name": can't be blank`
  expect complaint(`{"grace": 3, "ladder": [` + reminder + "]}").contains("grace")
}
