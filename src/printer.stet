// Prints records straight from their pages, as `Record.line` would.
import ./digits
import ./item { Item, item_at, matches }
import ./order { Key, key_of }
import ./page { DamagedPage, Page, name_offset, name_size_offset, page_bytes, slot_bytes }
import ./record { Price, PriceRange }

// Short parts of a line are copied at a fixed size, and the next part overwrites the excess.
const price_room = 32
const short_name_bytes = 48
const line_room = 24 + price_room + short_name_bytes + 1

// A page's lines take less than this: 227 records with 42 bytes around their names, and some
// excess.
const page_room = 4 * page_bytes

const full_size = 48 << 10

// A price between commas.
spec fn price_field(price: Int) -> [u8] {
  opaque

  require price >= 0

  [','] + decimal(price / 100) + ['.', u8('0' + price / 10 % 10), u8('0' + price % 10), ',']
}

// ID,PRICE,NAME
spec fn line_for(key: Key) -> [u8] {
  opaque

  decimal(key.id) + price_field(key.price) + key.name + ['\n']
}

pub spec fn lines_for(keys: [Key]) -> [u8] { keys.flat_map(key => line_for(key)) }

spec fn line_of(item: Item) -> [u8] { line_for(key_of(item)) }

pub spec fn lines_of(items: [Item]) -> [u8] { items.flat_map(item => line_of(item)) }

pub type Printer {
  buffer: List<u8> = [],
  size: Size = 0,
  pub readonly line_count: Size = 0,
  pub readonly passed_on: ProofOnly<List<u8>> = proof_only([]),
}
  claim @size <= @buffer.size

pub fn Printer.new() -> Printer { Printer {} }

// Whether it has gained the line of each of these records, and nothing else.
pub spec fn Printer.has_added(self, before: Printer, items: [Item]) -> Bool {
  @line_count == before.line_count + items.size and @text() == before.text() + lines_of(items)
}

pub spec fn Printer.has_listed(self, before: Printer, keys: [Key]) -> Bool {
  @line_count == before.line_count + keys.size and @text() == before.text() + lines_for(keys)
}

pub spec fn Printer.text(self) -> [u8] { @passed_on + @buffer[..@size] }

pub fn Printer.is_full(self) -> Bool { @size >= full_size }

pub fn Printer.flush<E>(edit self, write: fn([u8]) fails E) {
  claim if succeeds { @passed_on == (old self).text() == @text() }
  claim pass_on.calls.size <= 1
  claim before pass_on(lines, _) { old @passed_on + lines == (old self).text() }
  claim if succeeds and old @size > 0 { pass_on returned _ }

  if @size > 0 { pass_on(@buffer[..@size], write) }
  @passed_on = proof_only(@text())
  @size = 0
}

// A claim can name this call, and not a closure's.
fn pass_on<E>(lines: [u8], write: fn([u8]) fails E) { write(lines) }

// Adds a line for each record in these places whose price is in the range.
pub fn Printer.add(edit self, current: Page, start: Size, end: Size, range: PriceRange) {
  proved require current.has_places(start, end)
  claim if succeeds {
    @has_added(old self, matches(current.items(start, end), range))
  }

  if @buffer.size == 0 { @buffer.reserve_exact(full_size + page_room) }
  @buffer.grow_to(@size + page_room, 0)
  (size, count) = write_lines(edit @buffer[@size..], current, start, end, range)

  // Each name is between ASCII bytes, so this checks them all.
  if @buffer[@size..@size + size].utf8() is none { fail DamagedPage { number: current.number } }
  @size += size
  @line_count += count
}

// Adds the line of a record that's no longer on its page.
pub fn Printer.add_line(edit self, id: u64, price: Price, name: [u8]) {
  spec key = Key { price, id, name }
  claim @has_listed(old self, [key])

  @buffer.grow_to(@size + line_room + name.size, 0)
  edit line = @buffer[@size..]
  var price_text = [u8(0); price_room]
  price_size = write_price(edit price_text, price)
  id_size = digits.write(edit line, id)
  line[id_size..][..price_room].copy_from(price_text)
  name_at = id_size + price_size
  line[name_at..][..name.size].copy_from(name)
  line[name_at + name.size] = '\n'
  proof unfold line_for(key)
  @size += name_at + name.size + 1
  @line_count += 1
}

// Returns the size of the lines, and their number.
simd fn write_lines(
  edit out: [u8],
  current: Page,
  start: Size,
  end: Size,
  range: PriceRange,
) -> (Size, Size) {
  spec items = current.items(start, end)
  proved require current.has_places(start, end)
  claim if succeeds {
    result.0 <= out.size
      and out[..result.0] == lines_of(matches(items, range))
      and result.1 == matches(items, range).size
  }

  var size: Size = 0, count: Size = 0

  // Neighbors often have the same price.
  var last_price = -1, price_text = [u8(0); price_room], price_size: Size = 0
  for place in start..end {
    spec found = matches(items[..place - start], range)

    invariant size <= out.size
      and out.size == (old out).size
      and out[..size] == lines_of(found)
      and count == found.size
    invariant last_price < 0
      or (price_size <= price_room and price_text[..price_size] == price_field(last_price))

    price = current.price_at(place)
    spec record = items[place - start]
    spec earlier = matches(items[..place - start], range)
    prove record == item_at(
      current.bytes,
      place * slot_bytes(current.name_bytes),
      slot_bytes(current.name_bytes),
    )
    prove (place + 1) * slot_bytes(current.name_bytes) <= page_bytes
    prove record.price == price
    prove items[..place + 1 - start] == items[..place - start] + [record]
    if not ((range.low <= price) & (price <= range.high)) { continue }
    if price != last_price {
      (last_price, price_size) = (price, write_price(edit price_text, price))
    }

    spec written = out[..size]
    line_size = write_line(edit out[size..], current, place, price_text, price_size)
    prove out[..size + line_size] == written + line_of(record)
    prove matches(items[..place + 1 - start], range) == earlier + [record]
    size += line_size
    count += 1
  }

  prove items[..end - start] == items
  (size, count)
}

// Writes a record's line, and returns its size.
inline fn write_line(
  edit out: [u8],
  current: Page,
  place: Size,
  price_text: [u8; price_room],
  price_size: Size,
) -> Size {
  spec width = slot_bytes(current.name_bytes)
  spec record = item_at(current.bytes, place * width, width)
  proved require (place + 1) * width <= page_bytes
  proved require price_size <= price_room and price_text[..price_size] == price_field(record.price)
  claim if succeeds { result <= out.size and out[..result] == line_of(record) }

  slot = current.bytes[place * slot_bytes(current.name_bytes)..]
  name_size = Int(slot.load_le16(name_size_offset))
  if name_size > current.name_bytes { fail DamagedPage { number: current.number } }
  edit line = out[..line_room]
  id_size = digits.write(edit line, slot.load_le64(0))
  line[id_size..][..price_room].copy_from(price_text)
  name_at = id_size + price_size
  spec numbers = decimal(slot.load_le64(0)) + price_field(record.price)
  prove line[..name_at] == numbers
  if name_size <= short_name_bytes and slot.size >= name_offset + short_name_bytes {
    line[name_at..][..short_name_bytes].copy_from(slot[name_offset..][..short_name_bytes])
  } else {
    out[name_at..][..name_size].copy_from(slot[name_offset..][..name_size])
  }

  out[name_at + name_size] = '\n'
  prove out[..name_at + name_size + 1]
    == numbers + slot[name_offset..name_offset + name_size] + ['\n']
  proof {
    item.bytes_are_kept(current.bytes, place * width, width)
    prove little_endian(record.bytes[..8]) == slot.load_le64(0)
    prove little_endian(record.bytes[name_size_offset..name_offset]) == name_size
    unfold key_of(record)
    unfold line_for(key_of(record))
  }

  name_at + name_size + 1
}

// Writes a price between commas, and returns their size.
inline fn write_price(edit out: [u8; price_room], price: Price) -> Size {
  claim result <= price_room and out[..result] == price_field(price)

  out[0] = ','
  point = 1 + digits.write(edit out[1..], u64(price / 100))
  out[point..point + 4].copy_from(['.', '0' + u8(price / 10 % 10), '0' + u8(price % 10), ','])
  point + 4
}
