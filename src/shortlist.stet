// The cheapest of the records that it's offered, as many as fit in a fixed amount of memory.
//
// When it's full, it makes one of its records the ceiling, and drops any that come after that one.
// Copies of the ceiling are only counted, so there can be any number of them.
import sorted
import ./order { Key, in_order, is_in_order, keys_of }
import ./page { Page, page_bytes }
import ./printer { Printer }
import ./record { Price, PriceRange }

part proofs/shortlist

// The most records that a shortlist holds, and the most bytes of their names.
pub data Room { records: Size, name_bytes: Size }
  where records >= 2 and name_bytes <= u32.max_value() - page_bytes

// A record takes 24 bytes, 4 more to choose a ceiling and 24 more to sort, so this comes to 57 MB.
pub const full_room = Room { records: 700_000, name_bytes: 20_000_000 }

// A record that has outlived its page.
pub data Mark { price: Price, id: u64, name: List<u8> }

fn Mark.rank(self) -> Rank { Rank { price: @price, id: @id, name: @name } }

spec fn Mark.key(self) -> Key { Key { price: @price, id: @id, name: @name } }

spec fn is_after(key: Key, mark: Mark?) -> Bool {
  if mark is some(it) { it.key().is_before(key) }
}

spec fn is_up_to(key: Key, mark: Mark?) -> Bool {
  if mark is some(it) { not it.key().is_before(key) }
}

// What decides a record's place in the order.
data Rank { price: Price, id: u64, name: [u8] }

spec fn Rank.key(self) -> Key { Key { price: @price, id: @id, name: @name } }

inline fn Rank.is_before(self, other: Rank) -> Bool {
  claim result == @key().is_before(other.key())

  if @price != other.price { return @price < other.price }
  if @id != other.id { @id < other.id } else { @name < other.name }
}

// A record whose name is among a shortlist's names.
data Entry { price: Price, id: u64, name_start: u32, name_end: u32 }

inline fn Entry.rank(self, names: [u8]) -> Rank {
  Rank { price: @price, id: @id, name: names[@name_start..@name_end] }
}

spec fn Entry.key(self, names: [u8]) -> Key {
  Key { price: @price, id: @id, name: names.slice(@name_start, @name_end) else [] }
}

spec fn keys_in(entries: [Entry], names: [u8]) -> [Key] { entries.map(entry => entry.key(names)) }

// Whether the names are in the order of their entries, and end by `end`.
spec fn are_laid_out(entries: [Entry], end: Int) -> Bool {
  every j in 0..entries.size {
    entries[j].name_start <= entries[j].name_end <= end
      and every i in 0..j { entries[i].name_end <= entries[j].name_start }
  }
}

pub type Shortlist {
  room: Room,
  pub readonly wanted: Size,
  pub readonly prices: PriceRange,  // It has no use for a record at any other.
  pub readonly floor: Mark?,        // It only takes records that come after this one.
  pub readonly ceiling: Mark? = none,
  ceiling_count: Size = 0,
  entries: List<Entry> = [],  // the records between those two, as they came
  names: List<u8> = [],
}
  claim are_laid_out(@entries, @names.size)
  claim if @ceiling is some(last) {
    @wants(last.key()) and @prices.high == last.price
  } else {
    @ceiling_count == 0
  }
  claim every key in @keys() {
    @wants(key) and if @ceiling is some(last) { key.is_before(last.key()) }
  }

spec fn Shortlist.keys(self) -> [Key] { keys_in(@entries, @names) }

pub spec fn Shortlist.wants(self, key: Key) -> Bool {
  @prices.low <= key.price <= @prices.high and is_after(key, @floor) and is_up_to(key, @ceiling)
}

pub spec fn Shortlist.count_of(self, key: Key) -> Int {
  @keys().count_of(key)
    + if @ceiling is some(last) and last.key() == key { @ceiling_count } else { 0 }
}

spec fn Shortlist.is_within_room(self) -> Bool {
  @entries.size < @room.records and @names.size <= @room.name_bytes
}

// Whether it has gained each of these records that it still wants, and lost none that it does.
pub spec fn Shortlist.has_seen(self, before: Shortlist, keys: [Key]) -> Bool {
  @wanted == before.wanted
    and @room == before.room
    and @floor == before.floor
    and @prices.low == before.prices.low
    and @prices.high <= before.prices.high
    and (if @ceiling is some(last) {
      is_up_to(last.key(), before.ceiling)
    } else {
      before.ceiling is none and @prices == before.prices
    })
    and every key: Key {
      if @wants(key) { @count_of(key) == before.count_of(key) + keys.count_of(key) }
    }
}

pub fn Shortlist.new(wanted: Size, prices: PriceRange, take floor: Mark?, room: Room) -> Shortlist {
  require wanted >= 1
  claim every key: Key { result.count_of(key) == 0 }

  // A list that grew would need its old memory and its new at once.
  var list = Shortlist { room, wanted, prices, floor }
  list.entries.reserve_exact(room.records)
  list.names.reserve_exact(room.name_bytes + page_bytes)
  list
}

// Offers it the records in these places.
pub fn Shortlist.add(edit self, current: Page, start: Size, end: Size) {
  spec keys = keys_of(current.items(start, end))
  proved require current.has_places(start, end)
  claim if succeeds { @has_seen(old self, keys) }
  claim if (old self).is_within_room() { @is_within_room() }

  for place in start..end {
    invariant @has_seen(old self, keys[..place - start])
    invariant if (old self).is_within_room() { @is_within_room() }

    prove (place + 1) * page.slot_bytes(current.name_bytes) <= page_bytes
    prove keys[..place + 1 - start] == keys[..place - start] + [keys[place - start]]
    if not @prices.has(current.price_at(place)) { continue }
    record = current.record_at(place)
    @offer(Rank { price: record.price, id: record.id, name: record.name.bytes })
    while @is_full() {
      invariant @has_seen(old self, keys[..place + 1 - start])

      @lower_ceiling()
    }
  }
}

inline fn Shortlist.offer(edit self, rank: Rank) {
  proved require @prices.has(rank.price)
  claim @has_seen(old self, [rank.key()])

  if @floor is some(floor) and not floor.rank().is_before(rank) { return }
  if @ceiling is some(ceiling) and not rank.is_before(ceiling.rank()) {
    if not ceiling.rank().is_before(rank) { @ceiling_count += 1 }
    return
  }

  name_start = u32(@names.size)
  @names.extend(rank.name)
  @entries.push(Entry { price: rank.price, id: rank.id, name_start, name_end: u32(@names.size) })
  prove @keys() == (old self).keys() + [rank.key()]
}

fn Shortlist.is_full(self) -> Bool {
  @entries.size >= min(2 * @wanted, @room.records) or @names.size > @room.name_bytes
}

// The last entry that's worth keeping. A quarter of them go at least, so this is seldom needed.
fn Shortlist.next_ceiling(self) -> Mark {
  claim @keys().has(result.key())

  last = min(@wanted - 1, @entries.size * 3 / 4)
  var positions = List.filled_by(@entries.size, at => u32(at))
  sorted.select_nth(edit positions, last, (a, b) => {
    @entries[a].rank(@names).is_before(@entries[b].rank(@names))
  })

  rank = @entries[positions[last]].rank(@names)
  Mark { price: rank.price, id: rank.id, name: copy rank.name }
}

fn Shortlist.lower_ceiling(edit self) {
  spec keys = (old self).keys()
  claim @has_seen(old self, [])

  ceiling = @next_ceiling()
  var kept = 0, name_start: u32 = 0, ceiling_count = 0
  for at in 0..@entries.size {
    invariant 0 <= kept <= at
      and @entries.size == keys.size
      and @entries[at..] == (old @entries)[at..]
    invariant name_start <= @names.size == old @names.size
      and @names[name_start..] == (old @names)[name_start..]
    invariant every later in @entries[at..] { name_start <= later.name_start }
    invariant are_laid_out(@entries[..kept], name_start)
    invariant keys_in(@entries[..kept], @names)
      == keys[..at].filter(key => key.is_before(ceiling.key()))
    invariant ceiling_count == keys[..at].count_of(ceiling.key())

    entry = @entries[at]
    spec earlier = keys_in(@entries[..kept], @names)
    prove entry.key(@names) == keys[at]
    prove keys[..at + 1] == keys[..at] + [keys[at]]
    if entry.rank(@names).is_before(ceiling.rank()) {
      name_end = name_start + (entry.name_end - entry.name_start)
      @names.copy_items(entry.name_start, name_start, name_end - name_start)
      @entries[kept] = Entry { ..entry, name_start, name_end }
      (kept, name_start) = (kept + 1, name_end)
      prove keys_in(@entries[..kept], @names) == earlier + [keys[at]]
    } else if not ceiling.rank().is_before(entry.rank(@names)) {
      ceiling_count += 1
    }
  }

  @entries.truncate(kept)
  @names.truncate(name_start)
  prove @keys() == keys.filter(key => key.is_before(ceiling.key()))
  @prices = PriceRange { low: @prices.low, high: ceiling.price }
  (@ceiling, @ceiling_count) = (ceiling, ceiling_count)
}

// All of its records, in order.
pub spec fn Shortlist.listing(self) -> [Key] {
  claim is_in_order(result)
  claim every key: Key {
    result.count_of(key) == if @wants(key) { @count_of(key) } else { 0 }
  }

  last = @ceiling else return in_order(@keys())
  in_order(@keys()) + [last.key()].repeat(@ceiling_count)
}

// Prints its records in order, up to the number that are wanted. If it has dropped any, it returns
// the record that they all come after.
pub fn Shortlist.print<E>(take self, edit lines: Printer, write: fn([u8]) fails E) -> Mark? {
  spec listing = (old self).listing()
  claim if succeeds {
    result == old @ceiling and lines.has_listed(old lines, listing.first_items(old @wanted))
  }

  var Shortlist { wanted, ceiling, ceiling_count, entries, names, .. } = take self
  entries.sort_with((a, b) => a.rank(names).is_before(b.rank(names)))
  proof {
    permutation_map(entries, old @entries, entry => entry.key(names))
    order.sorting_is_right(keys_in(entries, names), (old self).keys())
  }

  count = min(wanted, entries.size + ceiling_count)
  for at in 0..count {
    invariant lines.has_listed(old lines, listing[..at])

    rank = if ceiling is some(last) and at >= entries.size {
      last.rank()
    } else {
      entries[at].rank(names)
    }

    prove listing[..at + 1] == listing[..at] + [rank.key()]
    lines.add_line(rank.id, rank.price, rank.name)
    if lines.is_full() { lines.flush(write) }
  }

  ceiling
}
