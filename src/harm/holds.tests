// Harm from a lifted hold that doesn't come back, or comes back for the wrong debt.
import ../policy { DisputeScope }
import ./books { BookStep, Books, Cents, StageNumber, UpToTwo }

type LastHoldStep = follow_the_list | bill | pay_the_oldest | bounce(UpToTwo) | hold | release

test "a lifted hold comes back with its own debt, and with no other" (steps: [LastHoldStep; 30]) {
  var books = Books.new(:amount, [false, false, false, true])
  for step in steps {
    books.take_step(match step {
      :follow_the_list => :follow_the_list(9)
      :bill => :bill(1, 0)
      :pay_the_oldest => :pay_the_oldest
      :bounce(back) => :bounce(back)
      :hold => :send(3)
      :release => :release
    })

    demandable = books.demandable_listings()
    if demandable.is_empty() { continue }
    is_past_the_hold = books.standing().last_notice?.stage == 3

    // A hold stands unless one that was lifted after it has come back.
    held = demandable.filter(listing => listing.stage == 3)
    expect is_past_the_hold == held.any(listing => {
      listing.lifted_by is none and held.all(other => (other.lifted_by else -1) < listing.entry)
    })
  }
}

// Whether a debt is back whose hold was lifted, with no hold of any kind since.
fn Books.has_escaped_a_hold(self) -> Bool {
  @demandable_listings().any(listing => {
    release = listing.lifted_by else return false
    @hold_to_repeat(listing) is not none and not @history[release..].any(entry => {
      entry.event is :sent(name) and @policy.find_stage(name) is some(stage) and @is_hold(stage)
    })
  })
}

type EscapeStep =
  | follow_the_list(Cents)
  | bill
  | pay_and_release(UpToTwo)
  | dispute_and_release(UpToTwo)
  | bounce(UpToTwo)
  | resolve(UpToTwo)
  | promise(UpToTwo)
  | send(StageNumber)

test "once a lifted hold's debt is back, nothing but a hold is due, and soon" (
  scope: DisputeScope,
  is_hold: [Bool; 4],
  head_start: Cents,
  steps: [EscapeStep; 16],
) {
  var books = Books.new(scope, is_hold)
  for step in [BookStep.bill(5, 0), :bill(5, 0), :follow_the_list(head_start)] {
    books.take_step(step)
  }

  for step in steps {
    books.take_step(match step {
      :follow_the_list(days) => :follow_the_list(days)
      :bill => :bill(5, 0)
      :pay_and_release(invoice) => :pay(5, invoice)
      :dispute_and_release(invoice) => :dispute(invoice, none)
      :bounce(back) => :bounce(back)
      :resolve(invoice) => :resolve(invoice)
      :promise(days_ahead) => :promise(days_ahead)
      :send(stage) => :send(stage)
    })

    if step is :pay_and_release(_) | :dispute_and_release(_) { books.take_step(:release) }
    books.expect_right_turn()
    if not books.has_escaped_a_hold() { continue }

    // A promise and a wait take three days each, at most.
    var later = copy books
    for days in 0..=6 {
      later.today = books.today + days
      match later.standing().next {
        :send(notice) => expect books.is_hold(notice.stage)
        :wait(_) | :paused_by_promise(_) => expect days < 6
        :paused_by_dispute => expect scope is :customer
        :ladder_finished(_) | :nothing_to_demand => panic("the hold was lost")
      }
    }
  }
}
