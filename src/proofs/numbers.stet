// The definitions and lemmas that only the number table's own proofs use. None of them is compiled.

part of numbers

// Whether these are the numbers in use up to the last one, in order.
spec fn NumberTable.lists_up_to(self, numbers: [Pid], last: Int) -> Bool {
  (every number in numbers { number <= last and @is_used(number - 1) })
    and (every position in 0..last {
      if @is_used(position) { numbers.has(position + 1) }
    })
    and every i in 0..numbers.size {
      every j in 0..i { numbers[j] < numbers[i] }
    }
}

proof fn NumberTable.bits_show_holders(self) {
  claim every position: Size { @is_used(position) == (@holder(position + 1) is not none) }
  claim every number: Pid { @is_used(number - 1) == (@holder(number) is not none) }
}

// The size reaches the limit just when every number has a holder or is held.
proof fn NumberTable.counts_every_number(self) {
  claim (@size >= @limit) == every position in 0..@limit { @is_taken(position) }
  claim (@size >= @limit)
    == every number in 1..=@limit { @holder(number) is not none or @is_held(number) }
  claim if @size == 0 { not @is_taken(0) }

  prove every number: Pid {
    @is_taken(number - 1) == (@holder(number) is not none or @is_held(number))
  }

  // These steps keep the search short.
  count_range(range_list(0, @limit), position => @is_taken(position))
  prove range_list(0, @limit)[0] == 0
}

spec fn with_bit(word: u64, position: Size, is_set: Bool) -> u64 {
  claim every offset in 0..page_size {
    has_bit(result, offset)
      == if offset == position % page_size { is_set } else { has_bit(word, offset) }
  }

  if is_set { word | bit(position) } else { word & ~bit(position) }
}

// Of two words that share no bit, one may change a bit that the other doesn't have.
proof fn know_union(word: u64, other: u64, position: Size, is_set: Bool) {
  require (word & other) == 0, not has_bit(other, position % page_size)

  claim (with_bit(word, position, is_set) | other) == with_bit(word | other, position, is_set)
  claim (with_bit(word, position, is_set) & other) == 0
}

// Each change to a table takes or frees one position, by either its used bit or its held bit. So
// the count of those that are taken moves by one.
proof fn know_count(
  directory: [u32],
  pages: [Page],
  held: HeldPositions,
  before: NumberTable,
  position: Size,
  is_taken: Bool,
) {
  spec entry = position / page_size
  spec (now_used, was_used) = (used_bits_in(directory, pages, entry), before.used_bits(entry))
  spec (now_held, was_held) = (held.bits(entry), before.held.bits(entry))

  require position < before.limit, before.is_taken(position) != is_taken
  require now_used != was_used or now_held != was_held
  require now_used == with_bit(was_used, position, is_taken) and now_held == was_held
    or now_held == with_bit(was_held, position, is_taken) and now_used == was_used
  require every other: Size {
    other == entry
      or used_bits_in(directory, pages, other) == before.used_bits(other)
        and held.bits(other) == before.held.bits(other)
  }

  claim taken_bits_in(directory, pages, held, entry)
    == with_bit(before.taken_bits(entry), position, is_taken)
  claim every other: Size {
    other == entry or taken_bits_in(directory, pages, held, other) == before.taken_bits(other)
  }

  claim (now_used & now_held) == 0
  claim every other: Size {
    is_taken_in(directory, pages, held, other)
      == if other == position { is_taken } else { before.is_taken(other) }
  }

  claim range_list(0, before.limit).count(at => is_taken_in(directory, pages, held, at))
    == before.size + (if is_taken { 1 } else { -1 })

  if now_held == was_held {
    know_union(was_used, was_held, position, is_taken)
  } else {
    know_union(was_held, was_used, position, is_taken)
  }

  prove every other: Size {
    is_taken_in(directory, pages, held, other)
      == if other == position { is_taken } else { before.is_taken(other) }
  }

  count_differs_at(
    range_list(0, before.limit),
    position,
    at => is_taken_in(directory, pages, held, at),
    at => before.is_taken(at),
  )
}
