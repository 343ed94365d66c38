// Writes the letters that today's list has due.
import printf
import time { Date }
import ./account { Notice }
import ./aging
import ./demand_table
import ./followup { Standing }
import ./money
import ./policy { BadText, Policy }
import ./wording { Field }

pub data Letter { customer: Text, stage: Size, text: Text }

// Fails if one of them has no wording.
pub fn due(policy: Policy, standings: [Standing], today: Date) -> List<Letter> {
  // There's one for each notice that's due and is a letter, in the same order, and no other.
  claim if succeeds {
    are_for(result, standings.filter(each => has_letter_due(policy, each)))
  }

  var letters = List<Letter>()
  for standing in standings {
    if standing.next is :send(notice) and policy.ladder[notice.stage].action is :letter {
      letters.push(write(policy, standing, notice, today))
    }
  }

  letters
}

spec fn has_letter_due(policy: Policy, standing: Standing) -> Bool {
  standing.next is :send(notice) and policy.ladder.get(notice.stage)?.action is some(:letter)
}

spec fn are_for(letters: [Letter], standings: [Standing]) -> Bool {
  letters.size == standings.size and every at, letter in letters {
    letter.customer == standings[at].customer
      and standings[at].next is :send(notice)
      and letter.stage == notice.stage
  }
}

// A form feed starts each later letter on a new page.
pub fn text(letters: [Letter]) -> Text { letters.map(letter => letter.text).join("\u{c}\n") }

fn write(policy: Policy, standing: Standing, notice: Notice, today: Date) -> Letter {
  stage = policy.ladder[notice.stage]
  words = stage.wording()
    else fail BadText { stage: stage.name, reason: "is missing, so its letter can't be printed" }

  filled = words.fill(
    demand_table.text(notice.demand, today),
    field => value(field, policy, standing, notice, today),
  )
  Letter { customer: standing.customer, stage: notice.stage, text: filled }
}

fn value(field: Field, policy: Policy, standing: Standing, notice: Notice, today: Date) -> Text? {
  match field {
    :customer => printf.replace_control_chars(standing.customer)
    :date => "{today}"
    :total => money.format(notice.demand.total)
    :pay_by => "{try policy.pay_by(notice.stage, today)}"
    // Before the first stage, `last_notice` can only be that of an invoice that isn't demanded.
    :last_date => if notice.stage > 0 { "{try standing.last_notice?.date}" } else { none }
    :disputed => {
      disputed = aging.total_disputed(standing.statement.balances)
      if disputed > 0 { money.format(disputed) } else { none }
    }
    :promised => money.format(try standing.broken_promise?.amount)
    :promised_by => "{try standing.broken_promise?.by}"
  }
}
