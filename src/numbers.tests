fn filled(limit: Pid) -> NumberTable {
  var table = NumberTable.new(limit)
  for n in 1..=limit { expect table.reserve(u32(n)) == n }
  table
}

fn NumberTable.entries(self) -> List<(Int, Int)> {
  @in_use().map(number => (Int(number), Int(@owner(number) else panic("it's in use"))))
}

test "a freed number waits until the numbers start over" {
  var table = NumberTable.new(4)
  expect table.reserve(10) == 1 and table.reserve(20) == 2
  table.release(2)
  expect table.reserve(30) == 3 and table.reserve(40) == 4 and table.reserve(50) == 2
  expect table.is_full()
  expect table.entries() == [(1, 10), (2, 50), (3, 30), (4, 40)]
}

test "a number outside the range has no owner" {
  number = each(Int.min_value(), -1, 0, 65, 1 << 32, (1 << 32) + 1, Int.max_value())
  expect filled(64).owner(number) is none
}

test "the only free number is found, on either side of a page or a word of pages" {
  limit = each(1, 63, 64, 65, 4095, 4096, 4097, 8192, 8300)
  var table = filled(limit)
  for number in [limit, 1, 4097, 64, 8192, 65, 4096, 8193, 63, limit, limit] {
    if number > limit { continue }
    table.release(number)
    expect table.reserve(0) == number and table.is_full()
  }
}

test "a search for a page with room crosses words of the summary" {
  var full = FullPages {}
  for entry in 0..8192 { full.add(entry) }
  starts = [0, 1, 63, 64, 65, 4031, 4032, 4095, 4096, 4097, 8191, 8192]
  for open in starts[..starts.size - 1] {
    full.remove(open)
    for start in starts {
      expect full.first_missing_from(start) == if start <= open { open } else { 8192 }
    }

    full.add(open)
  }
}

test "a steady turnover needs no more pages" {
  var table = NumberTable.new(10_000)
  _ = table.reserve(0)
  for _ in 0..25_000 { table.release(table.reserve(1)) }
  expect table.pages.size == 1 and table.entries() == [(1, 0)]
}

test "held numbers are skipped, and keep no pages" {
  var table = filled(200)
  for number in 2..=200 {
    table.release(number)
    table.hold(number)
  }

  expect table.is_full() and table.entries() == [(1, 1)] and table.pages.size == 1
  table.release_held(130)
  expect table.reserve(7) == 130

  for number in 2..=200 {
    if number != 130 { table.release_held(number) }
  }

  expect table.held.words.is_empty() and table.size == 2
}

// Steps work on runs of numbers, so that pages fill up and empty.
type Step = reserve(u8) | release(u8, u8) | hold(u8, u8)
type Limit = Int where 1 <= it <= 300

test "it agrees with a list that's searched a number at a time" (limit: Limit, steps: List<Step>) {
  var table = NumberTable.new(limit), owners = List<Int?>.filled(limit + 1, none)
  var held = Set<Int>(), last = 0, taken = 0, next_owner = 0
  for step in steps {
    match step {
      :reserve(count) => for _ in 0..min(Int(count), limit - taken) {
        last = last % limit + 1
        while owners[last] is not none or held.has(last) { last = last % limit + 1 }
        expect table.reserve(u32(next_owner)) == last
        owners[last] = next_owner
        next_owner += 1
        taken += 1
      }
      :release(after, count) => for number in Int(after) + 1..=min(Int(after) + count, limit) {
        if held.has(number) {
          held.swap_remove(number)
          table.release_held(number)
          taken -= 1
        } else if owners[number].take() is not none {
          table.release(number)
          taken -= 1
        }
      }
      :hold(after, count) => for number in Int(after) + 1..=min(Int(after) + count, limit) {
        if owners[number].take() is none { continue }
        table.release(number)
        table.hold(number)
        held.add(number)
      }
    }

    expect table.size == taken and table.is_full() == (taken == limit)
  }

  var expected = List<(Int, Int)>()
  for number, owner in owners {
    expect table.owner(number).map(found => Int(found)) == owner
    if owner is some(found) { expected.push((number, found)) }
  }

  expect table.entries() == expected
}
