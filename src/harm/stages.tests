// Harm to the order of the ladder.
import ../policy { DisputeScope }
import ./books { BookStep, Books, Cents }

test "no debt loses a stage, skips one or has its wait cut short" (
  scope: DisputeScope,
  is_hold: [Bool; 4],
  head_start: Cents,
  steps: [BookStep; 20],
) {
  var books = Books.new(scope, is_hold)
  books.take_step(:follow_the_list(head_start))
  for step in steps {
    books.take_step(step)
    books.expect_right_turn()
  }
}
