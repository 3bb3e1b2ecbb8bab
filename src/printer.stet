// Prints records straight from their pages, as `Record.line` would.
import ./digits
import ./page { DamagedPage, Page, name_offset, name_size_offset, page_bytes, slot_bytes }
import ./record { Price, PriceRange }

// Short parts of a line are copied at a fixed size, and the next part overwrites the excess.
const price_room = 32
const short_name_bytes = 48
const line_room = 24 + price_room + short_name_bytes + 1

// A page's lines take less than this: 227 records with 42 bytes around their names, and some
// excess.
const page_room = 4 * page_bytes

const full_size = 48 << 10

pub type Printer { buffer: List<u8> = [], size: Size = 0, pub readonly line_count: Size = 0 }

pub fn Printer.new() -> Printer { Printer {} }

pub fn Printer.is_full(self) -> Bool { @size >= full_size }

pub fn Printer.flush<E>(edit self, write: fn([u8]) fails E) {
  if @size > 0 { write(@buffer[..@size]) }
  @size = 0
}

// Adds a line for each record in these places whose price is in the range.
pub fn Printer.add(edit self, current: Page, start: Size, end: Size, range: PriceRange) {
  if @buffer.size == 0 { @buffer.reserve_exact(full_size + page_room) }
  @buffer.grow_to(@size + page_room, 0)
  (size, count) = write_lines(edit @buffer[@size..], current, start, end, range)

  // Each name is between ASCII bytes, so this checks them all.
  if @buffer[@size..@size + size].utf8() is none { fail DamagedPage { number: current.number } }
  @size += size
  @line_count += count
}

// Returns the size of the lines, and their number.
simd fn write_lines(
  edit out: [u8],
  current: Page,
  start: Size,
  end: Size,
  range: PriceRange,
) -> (Size, Size) {
  width = slot_bytes(current.name_bytes)
  var size: Size = 0, count: Size = 0

  // Neighbors often have the same price.
  var last_price = -1, price_text = [u8(0); price_room], price_size: Size = 0
  for place in start..end {
    price = current.price_at(place)
    if not ((range.low <= price) & (price <= range.high)) { continue }
    if price != last_price {
      (last_price, price_size) = (price, write_price(edit price_text, price))
    }

    slot = current.bytes[place * width..]
    name_size = Int(slot.load_le16(name_size_offset))
    if name_size > current.name_bytes { fail DamagedPage { number: current.number } }
    edit line = out[size..size + line_room]
    id_size = digits.write(edit line, slot.load_le64(0))
    line[id_size..][..price_room].copy_from(price_text)
    name_at = id_size + price_size
    if name_size <= short_name_bytes and slot.size >= name_offset + short_name_bytes {
      line[name_at..][..short_name_bytes].copy_from(slot[name_offset..][..short_name_bytes])
    } else {
      out[size + name_at..][..name_size].copy_from(slot[name_offset..][..name_size])
    }

    size += name_at + name_size + 1
    out[size - 1] = '\n'
    count += 1
  }

  (size, count)
}

// Writes a price between commas, and returns their size.
inline fn write_price(edit out: [u8; price_room], price: Price) -> Size {
  out[0] = ','
  point = 1 + digits.write(edit out[1..], u64(price / 100))
  out[point..point + 4].copy_from(['.', '0' + u8(price / 10 % 10), '0' + u8(price % 10), ','])
  point + 4
}
