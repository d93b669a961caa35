// A set of the numbers below a limit, which only takes memory near those that it has. A search
// makes one each time, and a short one mustn't pay for clearing a flag for the whole timetable.

const page_words = 256
const page_size = 64 * page_words

// A page gets a bit for each of its numbers with its first member. `ends` has where its words end,
// or 0 until then. Those are plain numbers, since a list of lists takes many times as long to fill.
pub type SlotSet { pub readonly limit: Size, ends: List<Size>, words: List<u64> }
  claim @ends.size * page_size >= @limit
  claim every end in @ends { end == 0 or page_words <= end <= @words.size }
  claim every a, first in @ends {
    every b, second in @ends {
      a == b or first == 0 or first + page_words <= second or second + page_words <= first
    }
  }

pub fn SlotSet.new(limit: Size) -> SlotSet {
  claim result.limit == limit
  claim every slot in 0..limit { not result.has(slot) }

  SlotSet { limit, ends: List<Size>.filled(limit.ceil_div(page_size), 0), words: [] }
}

pub fn SlotSet.has(self, slot: Size) -> Bool {
  @ends.get(slot / page_size) is some(end)
    and @words.get(word_for(slot, end)) is some(word)
    and (word & bit_for(slot)) != 0
}

pub fn SlotSet.add(edit self, slot: Size) {
  // As a `proved require`, this would have every importer's release prove the whole search again.
  require slot < @limit
  claim @limit == old @limit
  claim every other in 0..@limit { @has(other) == (other == slot or (old self).has(other)) }

  page = slot / page_size
  if @ends[page] == 0 {
    @words.grow_by(page_words, 0)
    @ends[page] = @words.size
  }

  @words[word_for(slot, @ends[page])] |= bit_for(slot)
}

// It's negative if the slot's page has no words.
fn word_for(slot: Size, page_end: Size) -> Int { page_end - page_words + slot % page_size / 64 }

fn bit_for(slot: Size) -> u64 { u64(1) << (slot % 64) }
