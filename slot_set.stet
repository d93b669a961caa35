// A set of the numbers below a limit, which only takes memory near those that it has. A search
// makes one each time, and a short one mustn't pay for clearing a flag for the whole timetable.

const page_size = 4096

// A page is empty until it has a member.
pub type SlotSet { pub readonly limit: Size, pages: List<List<Bool>> }
  claim @pages.size * page_size >= @limit
  claim every page in @pages { page.size == 0 or page.size == page_size }

pub fn SlotSet.new(limit: Size) -> SlotSet {
  claim result.limit == limit
  claim every slot in 0..limit { not result.has(slot) }

  SlotSet { limit, pages: List.filled(limit.ceil_div(page_size), List<Bool>()) }
}

pub fn SlotSet.has(self, slot: Size) -> Bool {
  @pages.get(slot / page_size) is some(page) and page.get(slot % page_size) == true
}

pub fn SlotSet.add(edit self, slot: Size) {
  // As a `proved require`, this would have every importer's release prove the whole search again.
  require slot < @limit
  claim @limit == old @limit
  claim every other in 0..@limit { @has(other) == (other == slot or (old self).has(other)) }

  edit page = @pages[slot / page_size]
  if page.is_empty() { page.grow_to(page_size, false) }
  page[slot % page_size] = true
}
