// The things that can happen to a customer's account.
import time { Date }
import ./money { Amount }

pub type Event =
  | invoice(number: Text, amount: Amount, due: Date)
  | payment(amount: Amount, invoice: Text?, check: Text?)
  | bounce(check: Text)
  | dispute(invoice: Text, amount: Amount?)  // With no amount, it's the whole invoice.
  | resolved(invoice: Text)
  | promise(amount: Amount, by: Date)
  | sent(stage: Text)  // A letter was sent, a call made or a hold placed.
  | released           // A credit hold was lifted.

pub data Entry {
  date: Date,
  customer: Text,
  event: Event,
  line: Size = 0,  // Where the entry came from. It's only used to say which one was refused.
}
