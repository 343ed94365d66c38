// `review` against the model, on where money goes.
import ../policy { DisputeScope }
import ./model { Means, Model, ModelStep, Pick, Settings, UpToThree, plain_settings }

type MoneyStep =
  | pay(UpToThree, UpToThree?, Means)
  | bounce(Pick)
  | dispute(UpToThree, UpToThree)
  | resolve(UpToThree)
  | bill
  | remind

// Small amounts on a few invoices are often left over, kept, freed and taken back in one run.
test "review agrees with the model when money moves about" (
  scope: DisputeScope,
  steps: [MoneyStep; 24],
) {
  var model = Model { settings: Settings { ..plain_settings([false, false, true, false]), scope } }
  for step in [ModelStep.bill(1, 0), :bill(2, 0), :bill(3, 0), :follow_the_list(1), :bill(3, -1)] {
    model.take_step(step)
  }

  for step in steps {
    model.take_step(match step {
      :pay(cents, invoice, means) => :pay(cents + 1, invoice, means)
      :bounce(choice) => :bounce(choice)
      :dispute(invoice, cents) => :dispute(invoice, cents + 1)
      :resolve(invoice) => :resolve(invoice)
      :bill => :bill(2, 0)
      :remind => :follow_the_list(2)
    })

    model.expect_agreement()
  }
}
