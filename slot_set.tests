test "a set has what was added, on either side of a page's end" {
  limit = each(page_size + 1, 3 * page_size, 3 * page_size + 1)
  added = [0, page_size - 1, page_size, limit - 1]
  var set = SlotSet.new(limit)
  for slot in added { set.add(slot) }
  for slot in 0..limit { expect set.has(slot) == added.has(slot) }
}
