// One namespace's process numbers: which are in use, who owns each, and which comes next.
//
// Numbers are handed out in rising order and start over at the limit, so that a number isn't reused
// soon after its process ends. The ones in use therefore drift across the whole range. To keep the
// memory in step with how many there are, the range is cut into pages, and a page is only kept
// while one of its numbers is in use.

// The largest number that a C pid_t holds.
pub const largest_pid = 0x7fff_ffff

pub type Pid = Int where 1 <= it <= largest_pid

// Stands for no owner in a page, and for no page in the directory.
const vacant: u32 = 0xffff_ffff

pub type Owner = u32 where it != vacant

// The width of a u64, which has a bit for each of a page's numbers.
const page_size = 64

const all_bits: u64 = 0xffff_ffff_ffff_ffff

type Page { used: u64 = 0, owners: [u32; page_size] = [vacant; page_size] }

// A set of the directory's entries, with a bit for each. The summary has a bit for each of those
// words that's all ones, so that a search of a crowded table skips 262,144 numbers in a step.
type FullPages { words: List<u64> = [], summary: List<u64> = [] }

// A number's position is one less than the number, so that the first page can fill like any other.
pub type NumberTable {
  pub readonly limit: Pid,
  pub readonly size: Size = 0,
  // The position where the search for a free number starts.
  cursor: Size = 0,
  // For each run of page_size positions that the cursor has reached, its index in pages.
  directory: List<u32> = [],
  // The entries of the directory whose numbers are all in use.
  full_pages: FullPages = FullPages {},
  pages: List<Page> = [],
  spare_pages: List<u32> = [],
}

pub fn NumberTable.new(limit: Pid) -> NumberTable { NumberTable { limit } }

pub fn NumberTable.is_full(self) -> Bool { @size >= @limit }

pub fn NumberTable.owner(self, number: Int) -> Owner? {
  if number < 1 { return none }
  position = number - 1
  page = try @pages.get(try @directory.get(position / page_size))
  Owner.of(page.owners[position % page_size])
}

// Gives the owner the first free number after the last one that was handed out.
pub fn NumberTable.reserve(edit self, owner: Owner) -> Pid {
  require not @is_full()

  var position = @first_free_from(@cursor)
  if position >= @limit { position = @first_free_from(0) }

  entry = position / page_size
  if entry == @directory.size { @directory.push(vacant) }
  if @directory[entry] == vacant { @directory[entry] = @empty_page() }
  edit page = @pages[@directory[entry]]
  page.owners[position % page_size] = owner
  page.used |= bit(position)
  if page.used == all_bits { @full_pages.add(entry) }

  @size += 1
  @cursor = position + 1
  position + 1
}

// Frees a number that's in use.
pub fn NumberTable.release(edit self, number: Pid) {
  require @owner(number) is not none

  position = number - 1
  entry = position / page_size
  edit page = @pages[@directory[entry]]
  if page.used == all_bits { @full_pages.remove(entry) }
  page.owners[position % page_size] = vacant
  page.used &= ~bit(position)
  if page.used == 0 { @spare_pages.push(replace(edit @directory[entry], vacant)) }

  @size -= 1
}

// Visits the numbers that are in use, lowest first.
pub fn NumberTable.each(self, visit: fn(Pid, Owner)) {
  for entry, index in @directory {
    page = @pages.get(index) else continue
    var rest = page.used
    while rest != 0 {
      offset = Int(rest.trailing_zeros())
      visit(entry * page_size + offset + 1, page.owners[offset])
      rest &= rest - 1
    }
  }
}

// Returns the first free position at or after start. It may be past the limit.
fn NumberTable.first_free_from(self, start: Size) -> Size {
  entry = start / page_size
  if first_clear_in_word(@used_in(entry), start) is some(position) { return position }

  open = @full_pages.first_missing_from(entry + 1)
  open * page_size + Int((~@used_in(open)).trailing_zeros())
}

// An entry that has no page has no numbers in use.
fn NumberTable.used_in(self, entry: Size) -> u64 {
  index = @directory.get(entry) else return 0
  @pages.get(index)?.used else 0
}

fn NumberTable.empty_page(edit self) -> u32 {
  if @spare_pages.pop() is some(index) { return index }
  @pages.push(Page {})
  u32(@pages.size - 1)
}

fn FullPages.add(edit self, entry: Size) {
  index = entry / 64
  @words.grow_to(index + 1, 0)
  @summary.grow_to(index / 64 + 1, 0)
  @words[index] |= bit(entry)
  if @words[index] == all_bits { @summary[index / 64] |= bit(index) }
}

// The entry has to be in the set.
fn FullPages.remove(edit self, entry: Size) {
  index = entry / 64
  @words[index] &= ~bit(entry)
  @summary[index / 64] &= ~bit(index)
}

// Returns the first entry at or after start whose page has room. It may be past the directory.
fn FullPages.first_missing_from(self, start: Size) -> Size {
  if first_clear_in_word(word_at(@words, start / 64), start) is some(entry) { return entry }

  var index = start / 64 + 1
  loop {
    if first_clear_in_word(word_at(@summary, index / 64), index) is some(open) {
      return open * 64 + Int((~word_at(@words, open)).trailing_zeros())
    }

    index = (index / 64 + 1) * 64
  }
}

// A list of bits only grows when one is set, so those past its end are clear.
fn word_at(words: [u64], index: Size) -> u64 { words.get(index) else 0 }

// The bit that stands for an index, in whichever word holds it.
fn bit(index: Size) -> u64 { u64(1) << (index % 64) }

// Given the word that holds start's bit, returns the index of its first clear bit from there on.
fn first_clear_in_word(word: u64, start: Size) -> Size? {
  clear = ~word & ~(bit(start) - 1)
  if clear == 0 { none } else { start / 64 * 64 + Int(clear.trailing_zeros()) }
}
