test "a set has what was added, on either side of a word's end or a page's" {
  limit = each(page_size + 1, 3 * page_size, 3 * page_size + 1)
  added = [limit - 1, 0, 63, 64, page_size - 1, page_size]
  var set = SlotSet.new(limit)
  for slot in added { set.add(slot) }
  for slot in 0..limit { expect set.has(slot) == added.has(slot) }
}
