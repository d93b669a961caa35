// A set of the numbers below a limit, which only takes memory near those that it has. A search
// makes one each time, and a short one mustn't pay for clearing a flag for the whole timetable.

const page_words = 256
const page_size = 64 * page_words

// The numbers are split into pages. When a page gets its first member, a block with a bit for each
// of its numbers is added to the end of `words`. For each page, `ends` has the position in `words`
// just past its block, or 0 if it has no block yet. A list for each page would be simpler, but
// takes many times as long to set up.
pub type SlotSet { pub readonly limit: Size, ends: List<Size>, words: List<u64> }
  claim @ends.size * page_size >= @limit
  claim every end in @ends { end == 0 or page_words <= end <= @words.size }
  claim every a, first in @ends {
    every b, second in @ends {
      a == b or first == 0 or first + page_words <= second or second + page_words <= first
    }
  }

pub fn SlotSet.new(limit: Size) -> SlotSet {
  claim result.limit == limit
  claim every slot in 0..limit { not result.has(slot) }

  SlotSet { limit, ends: List<Size>.filled(limit.ceil_div(page_size), 0), words: [] }
}

pub fn SlotSet.has(self, slot: Size) -> Bool {
  // If the page has no block, `word_for` is negative, so `get` finds no word and this is false.
  @ends.get(slot / page_size) is some(end)
    and @words.get(word_for(slot, end)) is some(word)
    and (word & bit_for(slot)) != 0
}

pub fn SlotSet.add(edit self, slot: Size) {
  // As a `proved require`, this would have every importer's release prove the whole search again.
  require slot < @limit
  claim @limit == old @limit
  claim every other in 0..@limit { @has(other) == (other == slot or (old self).has(other)) }

  page = slot / page_size
  if @ends[page] == 0 {
    @words.grow_by(page_words, 0)
    @ends[page] = @words.size
  }

  @words[word_for(slot, @ends[page])] |= bit_for(slot)
}

// Returns the position of a slot's word in `words`. It's negative if `page_end` is 0.
fn word_for(slot: Size, page_end: Size) -> Int { page_end - page_words + slot % page_size / 64 }

fn bit_for(slot: Size) -> u64 { u64(1) << (slot % 64) }
