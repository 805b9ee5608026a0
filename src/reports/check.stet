// The report of `check`: what to recheck in each held batch, and then what's counted.
import ../polls { Poll }
import ../printing
import ./coverage

pub fn print<E>(poll: Poll, add: fn([u8]) fails E) {
  proved require poll.need is :findings(_)

  for batch in poll.batches {
    if batch.outcome is :held(_, some(findings)) { add(findings) }
  }

  add(printing.text_of(coverage.lines_of(poll)))
}
