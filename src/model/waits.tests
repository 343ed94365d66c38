// `review` against the model, on waits that promises pause and disputes stop.
import ./model { Cents, Means, Model, ModelStep, Pick, Settings, UpToThree, plain_settings }

type PromiseStep =
  | pay(UpToThree, Means)
  | bounce(Pick)
  | promise(Cents, UpToThree)
  | idle
  | bill
  | send(UpToThree)

// Small payments a day apart often fall just short of a promise, or come just too late for it.
test "review agrees with the model about promises" (settings: Settings, steps: [PromiseStep; 16]) {
  var model = Model { settings }
  model.take_step(:bill(9, 0))
  for step in steps {
    model.take_step(match step {
      :pay(cents, means) => :pay(cents + 1, none, means)
      :bounce(choice) => :bounce(choice)
      :promise(cents, days_ahead) => :promise(cents, days_ahead)
      :idle => :idle(1)
      :bill => :bill(9, 0)
      :send(stage) => :send(stage)
    })

    model.expect_agreement()
    model.end_day()
    model.expect_agreement()
  }
}

type StoppedWaitStep =
  | pay(UpToThree, UpToThree?)
  | bounce(Pick)
  | dispute(UpToThree)
  | resolve(UpToThree)
  | idle
  | promise
  | send

// With little to pay and some of it disputed, a wait often stops, and a bounce often follows.
test "review agrees with the model about stopped waits" (
  settings: Settings,
  steps: [StoppedWaitStep; 20],
) {
  var model = Model { settings }
  for step in [ModelStep.bill(3, -4), :bill(1, -4), :send(0), :dispute(0, 1)] {
    model.take_step(step)
  }

  for step in steps {
    model.take_step(match step {
      :pay(cents, invoice) => :pay(cents + 1, invoice, :new_check)
      :bounce(choice) => :bounce(choice)
      :dispute(invoice) => :dispute(invoice, 1)
      :resolve(invoice) => :resolve(invoice)
      :idle => :idle(1)
      :promise => :promise(1, 0)
      :send => :send(3)
    })

    model.expect_agreement()
  }
}

type LeftOverStep = pay(UpToThree, UpToThree) | replace(UpToThree) | bounce(Pick) | idle

// Each invoice has a notice of its own, and what's left over from the first often stops their
// waits.
test "review agrees with the model about waits that left-over money stopped" (
  steps: [LeftOverStep; 8],
) {
  var model = Model { settings: plain_settings([false; 4]) }
  for step in [ModelStep.bill(3, -4), :pay(1, 0, :new_check), :pay(2, 0, :new_check)] {
    model.take_step(step)
  }

  for invoice in 1..=3 {
    for step in [ModelStep.bill(2, -1), :send(0), :dispute(invoice, none)] { model.take_step(step) }
  }

  for invoice in 1..=3 {
    for step in [ModelStep.resolve(invoice), :dispute(invoice, 1)] { model.take_step(step) }
  }

  for step in steps {
    model.take_step(match step {
      :pay(cents, invoice) => :pay(cents + 1, invoice, :new_check)
      :replace(cents) => :pay(cents + 1, 0, :new_check)
      :bounce(choice) => :bounce(choice)
      :idle => :idle(1)
    })
  }

  // A wait only shows once its invoice can be demanded.
  for invoice in 1..=3 {
    var resolved = copy model
    resolved.take_step(:resolve(invoice))
    resolved.expect_agreement()
  }
}
