// `review` against the model, on holds that are lifted and come back.
import ./model { Cents, Model, ModelStep, Pick, Settings, UpToThree, plain_settings }

type WholeDebtStep =
  | follow_the_list(Cents)
  | bill
  | pay_all
  | bounce(Pick)
  | send(UpToThree)
  | release

// Debts that come and go whole lift holds and bring them back, several times in one run.
test "review agrees with the model about holds" (is_hold: [Bool; 4], steps: [WholeDebtStep; 24]) {
  var model = Model { settings: plain_settings(is_hold) }
  model.take_step(:bill(1, 0))
  for step in steps {
    model.take_step(match step {
      :follow_the_list(days) => :follow_the_list(days)
      :bill => :bill(1, 0)
      :pay_all => :pay(model.open().size.clamp(1, 9), none, :new_check)
      :bounce(choice) => :bounce(choice)
      :send(stage) => :send(stage)
      :release => :release
    })

    model.expect_agreement()
  }
}

type SharedHoldStep =
  | follow_the_list(Cents)
  | bill
  | pay(UpToThree)
  | pay_and_release(UpToThree)
  | bounce(Pick)
  | dispute_and_release(UpToThree)
  | resolve(UpToThree)
  | send(UpToThree)
  | release

// Invoices that share a hold come and go one at a time, so a release often lets off just some.
test "review agrees with the model about holds for several invoices" (
  settings: Settings,
  hold: UpToThree,
  head_start: Cents,
  steps: [SharedHoldStep; 16],
) {
  var model = Model { settings: Settings { ..settings, grace: 0 } }
  model.settings.is_hold[hold] = true
  for step in [ModelStep.bill(1, 0), :bill(1, 0), :bill(1, 0), :follow_the_list(head_start)] {
    model.take_step(step)
  }

  for step in steps {
    model.take_step(match step {
      :follow_the_list(days) => :follow_the_list(days)
      :bill => :bill(1, 0)
      :pay(invoice) | :pay_and_release(invoice) => :pay(1, invoice, :new_check)
      :bounce(choice) => :bounce(choice)
      :dispute_and_release(invoice) => :dispute(invoice, none)
      :resolve(invoice) => :resolve(invoice)
      :send(stage) => :send(stage)
      :release => :release
    })

    if step is :pay_and_release(_) | :dispute_and_release(_) { model.release() }
    model.expect_agreement()
  }
}
