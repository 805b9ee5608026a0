// Why walking down two entries at once finds the same differences as the plain version, and why
// entries that aren't the same always have something to recheck.
part of batches

spec fn rises(rows: [Row]) -> Bool {
  every j in 0..rows.size {
    every i in 0..j { rows[i].number < rows[j].number }
  }
}

// The rows before `at` are those with the numbers up to `passed`.
spec fn is_split_at(rows: [Row], at: Int, passed: Int) -> Bool {
  0 <= at <= rows.size and every i, row in rows { (i < at) == (row.number <= passed) }
}

proof fn rows_are_readings(rows: [Row]) {
  claim every row: Row { rows.has(row) == readings(rows, row.number).has(row.ballot) }
}

proof fn nothing_before_next(rows: [Row], at: Int, passed: Int) {
  require rises(rows), is_split_at(rows, at, passed)
  claim at == rows.size or readings(rows, rows[at].number) == [rows[at].ballot]
  claim every number: Int {
    if passed < number and (at == rows.size or number < rows[at].number) {
      readings(rows, number).size == 0
    }
  }
}

proof fn only_one_list(one: [Difference], other: [Difference], first: [Row], second: [Row]) {
  require are_differences(one, first, second), are_differences(other, first, second)
  claim one == other

  prove every found in one { other.has(found) }
  prove every found in other { one.has(found) }
}

proof fn unequal_entries_have_a_fault(first: Entry?, second: Entry?, expected: Expected) {
  require if first is some(one) { entries.is_numbered(one) }
  require if second is some(other) { entries.is_numbered(other) }
  claim has_fault(first, second, expected)
    or (first is some(one) and second is some(other) and one.rows == other.rows)

  (some(one), some(other)) = (first, second) else return
  if has_fault(first, second, expected) { return }

  prove every at, row in one.rows { other.rows.get(at) == row }

  same_row(other.rows, one.rows, other.rows.size - 1)
}

proof fn same_row(rows: [Row], others: [Row], at: Int) {
  require 0 <= at < rows.size
  require every i, row in rows { row.number == i + 1 },
    every i, row in others { row.number == i + 1 }
  require readings(rows, rows[at].number) == readings(others, rows[at].number)
  claim others.get(at) == rows[at]
}
