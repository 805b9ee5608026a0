// Why the batches' listed sizes add up to the list.
part of progress

proof fn each_size_is_added_once(listed: [MapEntry<Text, BatchSize>], batches: [Batch]) {
  require names_of(batches).all_distinct(name => name), listed.all_distinct(entry => entry.key)
  require every entry in listed { names_of(batches).has(entry.key) }
  decreases batches.size
  claim batches.sum(batch => map_get(listed, batch.name) else 0) == listed.sum(entry => entry.value)

  last = batches.last() else return
  (earlier, others) = (batches[..batches.size - 1], map_without_key(listed, last.name))
  each_size_is_added_once(others, earlier)
  sum_same(
    earlier,
    batch => map_get(listed, batch.name) else 0,
    batch => map_get(others, batch.name) else 0,
  )
}
