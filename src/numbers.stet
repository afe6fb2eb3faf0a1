// One namespace's process numbers: which are in use, who owns each, and which comes next.
//
// Numbers are handed out in rising order and start over at the limit, so that a number isn't reused
// soon after its process ends. The ones in use therefore drift across the whole range. To keep the
// memory in step with how many there are, the range is cut into pages, and a page is only kept
// while one of its numbers is in use.

// The largest number that a C pid_t holds.
pub const largest_pid = 0x7fff_ffff

pub type Pid = Int where 1 <= it <= largest_pid

// Stands for no owner in a page, and for no page in the directory.
const vacant: u32 = 0xffff_ffff

pub type Owner = u32 where it != vacant

// The width of a u64, which has a bit for each of a page's numbers.
const page_size = 64

const all_bits: u64 = 0xffff_ffff_ffff_ffff

type Page { used: u64 = 0, owners: [u32; page_size] = [vacant; page_size] }

// A number's position is one less than the number, so that the first page can fill like any other.
pub type NumberTable {
  pub readonly limit: Pid,
  pub readonly size: Size = 0,
  // The position where the search for a free number starts.
  cursor: Size = 0,
  // For each run of page_size positions that the cursor has reached, its index in pages.
  directory: List<u32> = [],
  // A bit for each entry of the directory, which is set if all of its numbers are in use.
  full_pages: List<u64> = [],
  pages: List<Page> = [],
  spare_pages: List<u32> = [],
}

pub fn NumberTable.new(limit: Pid) -> NumberTable { NumberTable { limit } }

pub fn NumberTable.is_full(self) -> Bool { @size >= @limit }

pub fn NumberTable.owner(self, number: Int) -> Owner? {
  if number < 1 { return none }
  position = number - 1
  page = try @pages.get(try @directory.get(position / page_size))
  Owner.of(page.owners[position % page_size])
}

// Gives the owner the first free number after the last one that was handed out.
pub fn NumberTable.reserve(edit self, owner: Owner) -> Pid {
  require not @is_full()

  var position = @first_free_from(@cursor)
  if position >= @limit { position = @first_free_from(0) }

  entry = position / page_size
  if entry == @directory.size {
    @directory.push(vacant)
    if entry % 64 == 0 { @full_pages.push(0) }
  }

  if @directory[entry] == vacant { @directory[entry] = @empty_page() }
  edit page = @pages[@directory[entry]]
  page.owners[position % page_size] = owner
  page.used |= bit(position)
  if page.used == all_bits { @full_pages[entry / 64] |= bit(entry) }

  @size += 1
  @cursor = position + 1
  position + 1
}

// Frees a number that's in use.
pub fn NumberTable.release(edit self, number: Pid) {
  require @owner(number) is not none

  position = number - 1
  entry = position / page_size
  edit page = @pages[@directory[entry]]
  page.owners[position % page_size] = vacant
  page.used &= ~bit(position)
  @full_pages[entry / 64] &= ~bit(entry)
  if page.used == 0 { @spare_pages.push(replace(edit @directory[entry], vacant)) }

  @size -= 1
}

// Visits the numbers that are in use, lowest first.
pub fn NumberTable.each(self, visit: fn(Pid, Owner)) {
  for entry, index in @directory {
    page = @pages.get(index) else continue
    var rest = page.used
    while rest != 0 {
      offset = Int(rest.trailing_zeros())
      visit(entry * page_size + offset + 1, page.owners[offset])
      rest &= rest - 1
    }
  }
}

// Returns the first free position at or after start. It may be past the limit.
fn NumberTable.first_free_from(self, start: Size) -> Size {
  entry = start / page_size
  if first_clear_bit(@used_in(entry), start) is some(offset) { return entry * page_size + offset }

  open = @first_open_entry_from(entry + 1)
  open * page_size + Int((~@used_in(open)).trailing_zeros())
}

// Returns the first entry at or after start whose page has room. It may be past the directory.
fn NumberTable.first_open_entry_from(self, start: Size) -> Size {
  var entry = start
  while @full_pages.get(entry / 64) is some(word) {
    word_start = entry / 64 * 64
    if first_clear_bit(word, entry) is some(offset) { return word_start + offset }
    entry = word_start + 64
  }

  entry
}

// An entry that has no page has no numbers in use.
fn NumberTable.used_in(self, entry: Size) -> u64 {
  index = @directory.get(entry) else return 0
  @pages.get(index)?.used else 0
}

fn NumberTable.empty_page(edit self) -> u32 {
  if @spare_pages.pop() is some(index) { return index }
  @pages.push(Page {})
  u32(@pages.size - 1)
}

// The bit that stands for an index, in whichever word holds it.
fn bit(index: Size) -> u64 { u64(1) << (index % 64) }

// Returns the offset of the word's first clear bit, ignoring those below the index's.
fn first_clear_bit(word: u64, index: Size) -> Int? {
  clear = ~word & ~(bit(index) - 1)
  if clear == 0 { none } else { Int(clear.trailing_zeros()) }
}
