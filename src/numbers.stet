// One namespace's process numbers: which are in use, who owns each, and which comes next.
//
// Numbers are handed out in rising order and start over at the limit, so that a number isn't reused
// soon after its process ends. The ones in use therefore drift across the whole range. To keep the
// memory in step with how many there are, the range is cut into pages, and a page is only kept
// while one of its numbers is in use.
//
// A number that has no owner may be held, and then it isn't handed out. One that's in use or held
// is taken.

part proofs/numbers

import ./peaks { Peak }

// The largest number that a C pid_t holds.
pub const largest_pid = 0x7fff_ffff

pub type Pid = Int where 1 <= it <= largest_pid

// Stands for no owner in a page, and for no page in the directory.
const vacant: u32 = 0xffff_ffff

pub type Owner = u32 where it != vacant

type PageIndex = u32 where it != vacant

// The width of a u64, which has a bit for each of a page's numbers.
const page_size = 64

const all_bits: u64 = 0xffff_ffff_ffff_ffff

// The entry is its place in the directory.
type Page { entry: Size, used: u64 = 0, owners: [u32; page_size] = [vacant; page_size] }
  claim every offset in 0..page_size { has_bit(@used, offset) == (@owners[offset] != vacant) }

// A set of the directory's entries, with a bit for each. The summary has a bit for each of those
// words that's all ones, so that a search of a crowded table skips 262,144 numbers in a step.
type FullPages { words: List<u64> = [], summary: List<u64> = [] }
  claim every index in 0..max(@words.size, 64 * @summary.size) {
    has_bit_at(@summary, index) == (word_at(@words, index) == all_bits)
  }

// The positions that are held, with a word of bits for each entry of the directory that has any.
// They aren't in the pages, since listing the numbers in use would then have to pass over them.
type HeldPositions { words: Map<Int, u64> = Map(), peak: Peak = Peak.new() }

// A number's position is one less than the number, so that the first page can fill like any other.
pub type NumberTable {
  pub readonly limit: Pid,
  // How many numbers are taken.
  pub readonly size: Size = 0,
  // The position where the search for a free number starts.
  cursor: Size = 0,
  // For each run of page_size positions that the cursor has reached, its index in pages.
  directory: List<u32> = [],
  // The entries of the directory whose numbers are all taken.
  full_pages: FullPages = FullPages {},
  pages: List<Page> = [],
  peak_pages: Peak = Peak.new(),
  held: HeldPositions = HeldPositions {},
}
  claim are_linked(@directory, @pages)
  // No page is kept for numbers that were once in use.
  claim every page in @pages { page.used != 0 }
  claim every entry: Size { @full_pages.has(entry) == (@taken_bits(entry) == all_bits) }
  // A number that's held has no owner.
  claim every entry: Size { (@used_bits(entry) & @held.bits(entry)) == 0 }
  // The size counts the numbers that are taken, and none of them is over the limit.
  claim @size == range_list(0, @limit).count(position => @is_taken(position))
  claim every position: Size {
    if @is_taken(position) { position < @limit }
  }
  claim @cursor <= @limit

pub fn NumberTable.new(limit: Pid) -> NumberTable {
  claim result.limit == limit and result.is_new()
  claim every number: Pid { result.holder(number) is none and not result.is_held(number) }

  NumberTable { limit }
}

pub fn NumberTable.is_full(self) -> Bool {
  claim result == every number in 1..=@limit { @holder(number) is not none or @is_held(number) }

  proof @counts_every_number()
  @size >= @limit
}

pub fn NumberTable.owner(self, number: Int) -> Owner? {
  claim result == @holder(number)

  if number < 1 { return none }
  position = number - 1
  page = try @pages.get(try @directory.get(position / page_size))
  Owner.of(page.owners[position % page_size])
}

// Gives the owner the first free number after the last one that was handed out.
pub fn NumberTable.reserve(edit self, owner: Owner) -> Pid {
  require not @is_full()

  claim result <= @limit and @limit == old @limit
  claim if (old self).is_new() { result == 1 }
  claim (old self).holder(result) is none and @holder(result) == owner
  claim every other: Pid { @is_held(other) == (old self).is_held(other) }
  claim every other: Pid {
    other == result or @holder(other) == (old self).holder(other)
  }

  position = @next_position()
  @occupy(position, owner)
  @cursor = position + 1
  position + 1
}

// Returns the first free position from the cursor on, starting over at the limit.
fn NumberTable.next_position(self) -> Size {
  proved require @size < @limit

  claim result < @limit and not @is_taken(result)
  claim if @is_new() { result == 0 }

  proof @counts_every_number()
  position = @first_free_from(@cursor)
  if position < @limit { position } else { @first_free_from(0) }
}

fn NumberTable.occupy(edit self, position: Size, owner: Owner) {
  proved require position < @limit and not @is_taken(position)

  claim @limit == old @limit
  claim (old self).holder(position + 1) is none and @holder(position + 1) == owner
  claim every other: Pid { @is_held(other) == (old self).is_held(other) }
  claim every other: Pid {
    other == position + 1 or @holder(other) == (old self).holder(other)
  }

  prove not @is_used(position) and @holder(position + 1) is none
  entry = position / page_size
  if entry == @directory.size { @directory.push(vacant) }
  if @directory[entry] == vacant { add_page(edit @directory, edit @pages, entry) }
  edit page = @pages[@directory[entry]]
  page.owners[position % page_size] = owner
  page.used |= bit(position)
  if (page.used | @held.read_bits(entry)) == all_bits { @full_pages.add(entry) }

  @size += 1
  proof know_count(@directory, @pages, @held, old self, position, is_taken: true)
}

// Frees a number that's in use.
pub fn NumberTable.release(edit self, number: Pid) {
  require @owner(number) is not none

  claim @limit == old @limit and @holder(number) is none
  claim every other: Pid { @is_held(other) == (old self).is_held(other) }
  claim every other: Pid {
    other == number or @holder(other) == (old self).holder(other)
  }

  position = number - 1
  entry = position / page_size
  edit page = @pages[@directory[entry]]
  if (page.used | @held.read_bits(entry)) == all_bits { @full_pages.remove(entry) }
  page.owners[position % page_size] = vacant
  page.used &= ~bit(position)
  if page.used == 0 {
    remove_page(edit @directory, edit @pages, entry)
    if @peak_pages.should_shrink(@pages.size) { @pages.shrink_to_fit() }
  }

  @size -= 1
  proof know_count(@directory, @pages, @held, old self, position, is_taken: false)
}

// Keeps a number that has been released from being handed out again.
pub fn NumberTable.hold(edit self, number: Pid) {
  require number <= @limit and (@read_taken_bits((number - 1) / page_size) & bit(number - 1)) == 0

  claim @limit == old @limit and not (old self).is_held(number)
  claim every other: Pid { @holder(other) == (old self).holder(other) }
  claim every other: Pid {
    @is_held(other) == (other == number or (old self).is_held(other))
  }

  position = number - 1
  entry = position / page_size
  if (@read_taken_bits(entry) | bit(position)) == all_bits { @full_pages.add(entry) }
  @held.add(position)
  @size += 1
  proof know_count(@directory, @pages, @held, old self, position, is_taken: true)
}

// Frees a number that's held.
pub fn NumberTable.release_held(edit self, number: Pid) {
  require (@held.read_bits((number - 1) / page_size) & bit(number - 1)) != 0

  claim @limit == old @limit
  claim every other: Pid { @holder(other) == (old self).holder(other) }
  claim every other: Pid {
    @is_held(other) == (other != number and (old self).is_held(other))
  }

  position = number - 1
  entry = position / page_size
  if @read_taken_bits(entry) == all_bits { @full_pages.remove(entry) }
  @held.remove(position)
  @size -= 1
  proof know_count(@directory, @pages, @held, old self, position, is_taken: false)
}

// Returns the numbers that are in use, lowest first.
pub fn NumberTable.in_use(self) -> List<Pid> {
  claim every number in result { @holder(number) is not none }
  claim every number: Pid {
    if @holder(number) is not none { result.has(number) }
  }

  claim every i in 0..result.size {
    every j in 0..i { result[j] < result[i] }
  }

  proof @bits_show_holders()
  var numbers = List<Pid>()
  entries = @entries_in_use()
  for at, entry in entries {
    invariant @lists_up_to(numbers, if at == 0 { 0 } else { (entries[at - 1] + 1) * page_size })

    var rest = @read_used_bits(entry)
    spec var done = 0
    while rest != 0 {
      invariant 0 <= done <= page_size and @lists_up_to(numbers, entry * page_size + done)
      invariant every k in 0..page_size {
        has_bit(rest, k) == (k >= done and has_bit(@used_bits(entry), k))
      }

      offset = Int(rest.trailing_zeros())
      prove @is_used(entry * page_size + offset)
      numbers.push(entry * page_size + offset + 1)
      spec done = offset + 1
      rest &= rest - 1
    }
  }

  numbers
}

// Returns the entries that have pages, lowest first. It doesn't walk the directory, whose size
// depends on how many numbers have ever been used.
fn NumberTable.entries_in_use(self) -> List<Size> {
  claim every entry: Size { @used_bits(entry) == 0 or result.has(entry) }
  claim every i in 0..result.size {
    every j in 0..i { result[j] < result[i] }
  }

  @pages.map(page => page.entry).sorted()
}

// Returns the first free position at or after start. It may be past the limit.
fn NumberTable.first_free_from(self, start: Size) -> Size {
  claim start <= result and not @is_taken(result)
  claim every position in start..result { @is_taken(position) }

  entry = start / page_size
  if first_clear_in_word(@read_taken_bits(entry), start) is some(position) { return position }

  open = @full_pages.first_missing_from(entry + 1)
  open * page_size + Int((~@read_taken_bits(open)).trailing_zeros())
}

// An entry that has no page has no numbers in use.
fn NumberTable.read_used_bits(self, entry: Size) -> u64 {
  index = @directory.get(entry) else return 0
  @pages.get(index)?.used else 0
}

fn NumberTable.read_taken_bits(self, entry: Size) -> u64 {
  claim result == @taken_bits(entry)

  @read_used_bits(entry) | @held.read_bits(entry)
}

fn add_page(edit directory: List<u32>, edit pages: List<Page>, entry: Size) {
  proved require are_linked(directory, pages) and page_at(directory, pages, entry) is none

  claim are_linked(directory, pages)
  claim every other: Int {
    page_at(directory, pages, other)
      == if other == entry {
        some(Page { entry })
      } else {
        page_at(old directory, old pages, other)
      }
  }

  index: PageIndex = u32(pages.size)
  directory[entry] = index
  pages.push(Page { entry })
}

// Removes an entry's page. The last page takes its place, so that the list has no gaps.
fn remove_page(edit directory: List<u32>, edit pages: List<Page>, entry: Size) {
  proved require are_linked(directory, pages) and page_at(directory, pages, entry) is not none

  claim are_linked(directory, pages)
  claim every other: Int {
    page_at(directory, pages, other)
      == if other == entry { none } else { page_at(old directory, old pages, other) }
  }

  index = directory[entry]

  // This does what swap_remove would, but skips its copy of a whole page when nothing has to move.
  last = pages.size - 1
  if index != last {
    pages[index] = pages[last]
    directory[pages[index].entry] = index
  }

  directory[entry] = vacant
  pages.truncate(last)
}

fn HeldPositions.read_bits(self, entry: Size) -> u64 {
  claim result == @bits(entry)

  // This saves each spawn and exit from hashing, where no report is waiting.
  if @words.is_empty() { return 0 }
  @words.get(entry) else 0
}

fn HeldPositions.add(edit self, position: Size) {
  claim every entry: Int {
    was = (old self).bits(entry)
    @bits(entry) == if entry == position / page_size { was | bit(position) } else { was }
  }

  @words.get_or_insert(position / page_size, 0) |= bit(position)
}

// The position has to be held.
fn HeldPositions.remove(edit self, position: Size) {
  claim every other: Int {
    was = (old self).bits(other)
    @bits(other) == if other == position / page_size { was & ~bit(position) } else { was }
  }

  entry = position / page_size
  edit word = @words[entry]
  word &= ~bit(position)
  if word == 0 {
    @words.swap_remove(entry)
    if @peak.should_shrink(@words.size) { @words.shrink_to_fit() }
  }
}

fn FullPages.add(edit self, entry: Size) {
  claim every other: Size { @has(other) == (other == entry or (old self).has(other)) }

  index = entry / 64
  @words.grow_to(index + 1, 0)
  @summary.grow_to(index / 64 + 1, 0)
  @words[index] |= bit(entry)
  if @words[index] == all_bits { @summary[index / 64] |= bit(index) }
}

// The entry has to be in the set.
fn FullPages.remove(edit self, entry: Size) {
  claim every other: Size { @has(other) == (other != entry and (old self).has(other)) }

  index = entry / 64
  @words[index] &= ~bit(entry)
  @summary[index / 64] &= ~bit(index)
}

// Returns the first entry at or after start whose page has room. It may be past the directory.
fn FullPages.first_missing_from(self, start: Size) -> Size {
  claim start <= result and not @has(result)
  claim every entry in start..result { @has(entry) }

  if first_clear_in_word(read_word(@words, start / 64), start) is some(entry) { return entry }

  var index = start / 64 + 1
  loop {
    invariant start / 64 < index
    invariant every entry in start..index * 64 { @has(entry) }

    if first_clear_in_word(read_word(@summary, index / 64), index) is some(open) {
      return open * 64 + Int((~read_word(@words, open)).trailing_zeros())
    }

    index = (index / 64 + 1) * 64
  }
}

// A list of bits only grows when one is set, so those past its end are clear.
fn read_word(words: [u64], index: Size) -> u64 { words.get(index) else 0 }

// The bit that stands for an index, in whichever word holds it.
fn bit(index: Size) -> u64 { u64(1) << (index % 64) }

// Given the word that holds start's bit, returns the index of its first clear bit from there on.
fn first_clear_in_word(word: u64, start: Size) -> Size? {
  spec end = result else (start / 64 * 64 + 64)

  claim if result is some(index) {
    start <= index and index / 64 == start / 64 and not has_bit(word, index % 64)
  }

  claim every k in 0..64 {
    if start % 64 <= k < end - start / 64 * 64 { has_bit(word, k) }
  }

  clear = ~word & ~(bit(start) - 1)
  if clear == 0 { none } else { start / 64 * 64 + Int(clear.trailing_zeros()) }
}

// The claims above are written in terms of these definitions, which are never compiled. Where the
// code needs the same value, it has a function of its own, such as read_used_bits for used_bits.

// Who has this number, if anyone does.
pub spec fn NumberTable.holder(self, number: Int) -> Owner? {
  opaque

  claim if result is not none { 1 <= number <= @limit }

  if number < 1 { return none }
  index = @directory.get((number - 1) / page_size) else return none
  page = @pages.get(index) else return none
  Owner.of(page.owners[(number - 1) % page_size])
}

pub spec fn NumberTable.is_held(self, number: Pid) -> Bool {
  opaque

  claim if result { number <= @limit and @holder(number) is none }

  has_bit(@held.bits((number - 1) / page_size), (number - 1) % page_size)
}

// Whether it has never handed out a number.
pub spec fn NumberTable.is_new(self) -> Bool { @cursor == 0 and @size == 0 }

spec fn NumberTable.used_bits(self, entry: Int) -> u64 { used_bits_in(@directory, @pages, entry) }

spec fn NumberTable.is_used(self, position: Int) -> Bool {
  is_used_in(@directory, @pages, position)
}

spec fn NumberTable.taken_bits(self, entry: Int) -> u64 {
  taken_bits_in(@directory, @pages, @held, entry)
}

spec fn NumberTable.is_taken(self, position: Int) -> Bool {
  is_taken_in(@directory, @pages, @held, position)
}

spec fn HeldPositions.bits(self, entry: Int) -> u64 {
  opaque
  key = Size.of(entry) else return 0
  @words.get(key) else 0
}

// These take just the fields, so that a proof can use them while the table's claims don't hold.
// Each whose name ends with _in defines a method above, as used_bits_in does used_bits.

spec fn page_at(directory: [u32], pages: [Page], entry: Int) -> Page? {
  index = directory.get(entry) else return none
  page = pages.get(index) else return none
  page
}

// Whether each page and its entry of the directory point to each other, and the rest are vacant.
spec fn are_linked(directory: [u32], pages: [Page]) -> Bool {
  pages.size <= vacant
    and (every index, page in pages {
      page.entry < directory.size and directory[page.entry] == index
    })
    and every entry, index in directory {
      index == vacant or index < pages.size and pages[index].entry == entry
    }
}

spec fn used_bits_in(directory: [u32], pages: [Page], entry: Int) -> u64 {
  page = page_at(directory, pages, entry) else return 0
  page.used
}

spec fn is_used_in(directory: [u32], pages: [Page], position: Int) -> Bool {
  has_bit(used_bits_in(directory, pages, position / page_size), position % page_size)
}

spec fn taken_bits_in(directory: [u32], pages: [Page], held: HeldPositions, entry: Int) -> u64 {
  opaque
  used_bits_in(directory, pages, entry) | held.bits(entry)
}

spec fn is_taken_in(directory: [u32], pages: [Page], held: HeldPositions, position: Int) -> Bool {
  has_bit(taken_bits_in(directory, pages, held, position / page_size), position % page_size)
}

spec fn word_at(words: [u64], index: Int) -> u64 { words.get(index) else 0 }

spec fn has_bit_at(words: [u64], index: Int) -> Bool {
  has_bit(word_at(words, index / 64), index % 64)
}

spec fn FullPages.has(self, entry: Int) -> Bool { has_bit_at(@words, entry) }
