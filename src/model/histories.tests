// `review` against the model, on every kind of step, for one customer and for several.
import ../events { Entry }
import ../followup
import ../helpers { day }
import ./model { Cents, Model, ModelStep, Pick, Settings }

// The head start puts some runs high on the ladder before their first step.
test "review agrees with the model" (
  settings: Settings,
  head_start: Cents,
  steps: [ModelStep; 20],
) {
  var model = Model { settings }
  model.take_step(:bill(5, 0))
  model.take_step(:follow_the_list(head_start))
  for step in steps {
    model.take_step(step)
    model.expect_agreement()
  }
}

type Customer = ash | box | elm
type Spelling = plain | capitals | spaced

fn spelled(name: Str, spelling: Spelling) -> Text {
  match spelling {
    :plain => name
    :capitals => name.upper_ascii()
    :spaced => " {name} "
  }
}

fn is_for(entry: Entry, customer: Customer) -> Bool {
  entry.customer.trim().lower_ascii() == customer.name
}

// The customers use the same invoice and check numbers, so an entry that reached the wrong account
// would often be accepted there.
test "review keeps customers apart, however their entries are mixed" (
  settings: Settings,
  steps: [(Customer, Spelling, ModelStep); 24],
  day_order: [Pick; 7],
) {
  var models = List.filled(Customer.all.size, Model { settings })
  var history = List<Entry>()
  first_bills = Customer.all.reversed().map(each => (each, Spelling.plain, ModelStep.bill(5, 0)))
  for (customer, spelling, step) in first_bills + steps {
    edit model = models[Int(customer)]
    model.take_step(step)
    name = spelled(customer.name, spelling)
    for entry in model.history[history.count(each => is_for(each, customer))..] {
      history.push(Entry { ..entry, customer: name })
    }
  }

  today = models.map(model => model.today).max() else 0
  history.push(Entry { date: day(today + 1), customer: "ash", event: :payment(1, none, none) })
  history.push(Entry { date: day(today + 1), customer: "fir", event: :released })

  // The days are shuffled, and each keeps its own entries in order.
  history.sort_by(entry => day_order[entry.date.day_number() % 7])
  standings = followup.review(settings.policy(), history, day(today))
  expect standings.map(standing => standing.customer) == ["ash", "box", "elm"]
  for at, edit model in models {
    while model.today < today { model.end_day() }
    model.expect_standing(standings[at])
  }
}
