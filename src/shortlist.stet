// The cheapest of the records that it's offered, as many as fit in a fixed amount of memory.
//
// When it's full, it makes one of its records the ceiling, and drops any that come after that one.
// Copies of the ceiling are only counted, so there can be any number of them.
import sorted
import ./page { Page, page_bytes }
import ./printer { Printer }
import ./record { Price, PriceRange }

// The most records that a shortlist holds, and the most bytes of their names.
pub data Room { records: Size, name_bytes: Size }
  where records >= 2 and name_bytes <= u32.max_value() - page_bytes

// A record takes 24 bytes, and as much again while they're sorted, so this comes to 54 MB.
pub const full_room = Room { records: 700_000, name_bytes: 20_000_000 }

// A record that has outlived its page.
pub data Mark { price: Price, id: u64, name: List<u8> }

fn Mark.rank(self) -> Rank { Rank { price: @price, id: @id, name: @name } }

data Rank { price: Price, id: u64, name: [u8] }

inline fn Rank.is_before(self, other: Rank) -> Bool {
  if @price != other.price { return @price < other.price }
  if @id != other.id { @id < other.id } else { @name < other.name }
}

// A record whose name is among a shortlist's names.
data Entry { price: Price, id: u64, name_start: u32, name_end: u32 }

inline fn Entry.rank(self, names: [u8]) -> Rank {
  Rank { price: @price, id: @id, name: names[@name_start..@name_end] }
}

pub type Shortlist {
  room: Room,
  wanted: Size,
  pub readonly prices: PriceRange,  // It has no use for a record at any other.
  floor: Mark?,                     // It only takes records that come after this one.
  ceiling: Mark? = none,
  ceiling_count: Size = 0,
  entries: List<Entry> = [],  // the records between those two, as they came
  names: List<u8> = [],
}

pub fn Shortlist.new(wanted: Size, prices: PriceRange, take floor: Mark?, room: Room) -> Shortlist {
  require wanted >= 1

  // A list that grew would need its old memory and its new at once.
  var list = Shortlist { room, wanted, prices, floor }
  list.entries.reserve_exact(room.records)
  list.names.reserve_exact(room.name_bytes + page_bytes)
  list
}

// Offers it the records in these places.
pub fn Shortlist.add(edit self, current: Page, start: Size, end: Size) {
  for place in start..end {
    if not @prices.has(current.price_at(place)) { continue }
    record = current.record_at(place)
    @offer(Rank { price: record.price, id: record.id, name: record.name.bytes })
    while @is_full() { @lower_ceiling() }
  }
}

inline fn Shortlist.offer(edit self, rank: Rank) {
  if @floor is some(floor) and not floor.rank().is_before(rank) { return }
  if @ceiling is some(ceiling) and not rank.is_before(ceiling.rank()) {
    if not ceiling.rank().is_before(rank) { @ceiling_count += 1 }
    return
  }

  name_start = u32(@names.size)
  @names.extend(rank.name)
  @entries.push(Entry { price: rank.price, id: rank.id, name_start, name_end: u32(@names.size) })
}

fn Shortlist.is_full(self) -> Bool {
  @entries.size >= min(2 * @wanted, @room.records) or @names.size > @room.name_bytes
}

// The last entry that's worth keeping. A quarter of them go at least, so this is seldom needed.
fn Shortlist.next_ceiling(self) -> Mark {
  last = min(@wanted - 1, @entries.size * 3 / 4)
  var order = List.filled_by(@entries.size, at => u32(at))
  sorted.select_nth(edit order, last, (a, b) => {
    @entries[a].rank(@names).is_before(@entries[b].rank(@names))
  })

  rank = @entries[order[last]].rank(@names)
  Mark { price: rank.price, id: rank.id, name: copy rank.name }
}

fn Shortlist.lower_ceiling(edit self) {
  ceiling = @next_ceiling()
  var kept = 0, name_start: u32 = 0, ceiling_count = 0
  for at in 0..@entries.size {
    entry = @entries[at]
    if entry.rank(@names).is_before(ceiling.rank()) {
      name_end = name_start + (entry.name_end - entry.name_start)
      @names.copy_items(entry.name_start, name_start, name_end - name_start)
      @entries[kept] = Entry { ..entry, name_start, name_end }
      (kept, name_start) = (kept + 1, name_end)
    } else if not ceiling.rank().is_before(entry.rank(@names)) {
      ceiling_count += 1
    }
  }

  @entries.truncate(kept)
  @names.truncate(name_start)
  @prices = PriceRange { low: @prices.low, high: ceiling.price }
  (@ceiling, @ceiling_count) = (ceiling, ceiling_count)
}

// Prints its records in order, up to the number that are wanted. If it has dropped any, it returns
// the record that they all come after.
pub fn Shortlist.print<E>(take self, edit lines: Printer, write: fn([u8]) fails E) -> Mark? {
  Shortlist { wanted, ceiling, ceiling_count, entries, names, .. } = take self
  var in_order = entries
  in_order.sort_with((a, b) => a.rank(names).is_before(b.rank(names)))
  for entry in in_order.first_items(wanted) { print_line(entry.rank(names), edit lines, write) }
  if ceiling is some(last) {
    for _ in in_order.size..min(wanted, in_order.size + ceiling_count) {
      print_line(last.rank(), edit lines, write)
    }
  }

  ceiling
}

inline fn print_line<E>(rank: Rank, edit lines: Printer, write: fn([u8]) fails E) {
  lines.add_line(rank.id, rank.price, rank.name)
  if lines.is_full() { lines.flush(write) }
}
