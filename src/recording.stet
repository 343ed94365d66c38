// Decides which `sent` rows a run may add to the history.
import time { Date }
import unicode
import ./events { Entry }
import ./history { SentRow }
import ./letters { Letter }
import ./policy { Policy }

pub data LaterRow { customer: Text, line: Size }

pub LaterRow is Shown {
  fn text(self) -> Text {
    "{@customer} has a sent or released row dated after today, on line {@line}"
  }
}

// `later` is the history's entries that are dated after today.
pub fn of_letters(policy: Policy, letters: [Letter], later: [Entry], today: Date) -> List<SentRow> {
  claim if succeeds {
    result.size == letters.size and every at, row in result {
      row.date == today
        and row.customer == letters[at].customer
        and row.stage == policy.ladder[letters[at].stage].name
    }
  }

  refuse_later_rows(letters.map(letter => letter.customer), later)
  letters.map(letter => SentRow {
    date: today,
    customer: letter.customer,
    stage: policy.ladder[letter.stage].name,
  })
}

// A new row would come before such a row, and could change whether that one counts.
fn refuse_later_rows(customers: [Text], later: [Entry]) {
  claim fails == any entry in later {
    entry.event is :sent(_) | :released
      and any name in customers { unicode.name_key(name) == unicode.name_key(entry.customer) }
  }

  keys = Set.of(customers.map(name => unicode.name_key(name)))
  for entry in later {
    if entry.event is :sent(_) | :released and keys.has(unicode.name_key(entry.customer)) {
      fail LaterRow { customer: entry.customer, line: entry.line }
    }
  }
}
