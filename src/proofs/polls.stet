// Why sorting a poll's batches loses none of them, and repeats none.
part of polls

proof fn order_keeps_names(sorted: [Batch], unsorted: [Batch]) {
  require is_permutation(sorted, unsorted), names_of(unsorted).all_distinct(name => name)
  claim names_of(sorted).all_distinct(name => name)
  claim every name in names_of(unsorted) { names_of(sorted).has(name) }
}
