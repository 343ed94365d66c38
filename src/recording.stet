// Decides which `sent` rows a run may add to the history.
import time { Date }
import unicode
import ./events { Entry }
import ./followup { Standing }
import ./history { SentRow }
import ./letters { Letter }
import ./policy { Policy }

pub data LaterRow { customer: Text, line: Size }

pub LaterRow is Shown {
  fn text(self) -> Text {
    "{@customer} has a sent or released row dated after today, on line {@line}"
  }
}

// `later` is the history's entries that are dated after today.
pub fn of_letters(policy: Policy, letters: [Letter], later: [Entry], today: Date) -> List<SentRow> {
  claim if succeeds {
    result.size == letters.size and every at, row in result {
      row.date == today
        and row.customer == letters[at].customer
        and row.stage == policy.ladder[letters[at].stage].name
    }
  }

  refuse_later_rows(letters.map(letter => letter.customer), later)
  letters.map(letter => SentRow {
    date: today,
    customer: letter.customer,
    stage: policy.ladder[letter.stage].name,
  })
}

// A new row would come before such a row, and could change whether that one counts.
fn refuse_later_rows(customers: [Text], later: [Entry]) {
  claim fails == any entry in later {
    entry.event is :sent(_) | :released
      and any name in customers { unicode.name_key(name) == unicode.name_key(entry.customer) }
  }

  keys = Set.of(customers.map(name => unicode.name_key(name)))
  for entry in later {
    if entry.event is :sent(_) | :released and keys.has(unicode.name_key(entry.customer)) {
      fail LaterRow { customer: entry.customer, line: entry.line }
    }
  }
}

pub data NotDue { customer: Text, stage: Text, date: Date }

pub NotDue is Shown {
  fn text(self) -> Text { "{@stage} isn't due for {@customer} on {@date}" }
}

// The row for a call, a hold or a hand-written letter, whose stage the bookkeeper has named.
pub fn of_stage(
  policy: Policy,
  standing: Standing,
  name: Str,
  later: [Entry],
  today: Date,
) -> SentRow {
  claim if succeeds {
    standing.next is :send(notice)
      and policy.find_stage(name) == notice.stage
      and result.date == today
      and result.customer == standing.customer
      and result.stage == policy.ladder[notice.stage].name
  }

  if standing.next is :send(notice) and policy.find_stage(name) == notice.stage {
    refuse_later_rows([standing.customer], later)
    return SentRow {
      date: today,
      customer: standing.customer,
      stage: policy.ladder[notice.stage].name,
    }
  }

  fail NotDue { customer: standing.customer, stage: name, date: today }
}
