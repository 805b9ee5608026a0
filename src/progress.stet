// How a poll stands against the clerk's list. Each function is given that list, so none of them
// needs an answer for a poll that has none.
part proofs/progress

import ./batch_list { BatchList, BatchSize }
import ./outcomes { Batch }
import ./polls { Poll, names_of }

// The listed sizes of the batches that aren't counted.
pub fn outstanding(poll: Poll, sizes: BatchList) -> Int {
  proved require identical(poll.list, some(sizes))

  // The counted and the outstanding ballots add up to the list.
  claim result >= 0 and poll.ballot_count() + result == batch_list.total(sizes)

  proof each_size_is_added_once(sizes.entry_list(), poll.batches)
  poll.batches.sum(batch => if batch.is_agreed() { 0 } else { sizes.get(batch.name) else 0 })
}

// Whether the list accounts for every file that may hold ballots.
pub fn is_all_listed(poll: Poll, sizes: BatchList) -> Bool {
  poll.strays.is_empty() and poll.batches.all(batch => sizes.has(batch.name))
}

// The listed batches that have more ballots in an entry than the list says.
pub fn names_over_size(poll: Poll, sizes: BatchList) -> List<Str> {
  from poll
  claim if result.is_empty() {
    every batch in poll.batches {
      not batch.is_held() or sizes.get(batch.name) is not some(size) or batch.fits_in(size)
    }
  }

  poll.names_where(batch => {
    batch.is_held() and sizes.get(batch.name) is some(size) and batch.most_numbered_lines() > size
  })
}
