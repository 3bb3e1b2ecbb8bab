// Turns an insert's input into slots, a chunk at a time, with a record for each line that isn't
// blank.
import masks
import ./digits
import ./page { NameBytes, name_offset, slot_bytes }
import ./record { BadLine }

// A usual line's numbers are found in one look at 32 bytes, and its name in one at 64.
const look_ahead = 32 + 64
const lines_per_turn = 64

pub type Parser { name_bytes: NameBytes, line_count: Int = 0, unfinished_line: List<u8> = [] }

pub fn Parser.new(name_bytes: NameBytes) -> Parser { Parser { name_bytes } }

// Adds the records whose lines end in this chunk.
pub fn Parser.feed(edit self, chunk: [u8], edit slots: List<u8>) {
  (first, some(rest)) = chunk.cut('\n') else {
    @unfinished_line.extend(chunk)
    return
  }

  @unfinished_line.extend(first)
  @end_line(edit slots)

  var at: Size = 0
  loop {
    count = add_usual_lines(rest, edit at, @name_bytes, edit slots)
    @line_count += count
    if count == lines_per_turn { continue }

    // Unusual lines tend to come together, so a few are taken before trying again.
    for _ in 0..8 {
      size = rest[at..].find('\n') else {
        @unfinished_line.extend(rest[at..])
        return
      }

      @add_line(rest[at..at + size], edit slots)
      at += size + 1
    }
  }
}

// The input's last line needs this too, as it may have no line ending.
pub fn Parser.end_line(edit self, edit slots: List<u8>) {
  line = @unfinished_line.take()
  @add_line(if @line_count == 0 { without_mark(line) } else { line }, edit slots)
}

// An input may start with a byte-order mark.
pub fn without_mark(input: [u8]) -> [u8] { input.strip_prefix("\u{feff}") else input }

// What a line has before its ending, unless it's blank.
pub fn content_of(line: [u8]) -> [u8]? {
  if line.trim().is_empty() { none } else { line.strip_suffix("\r") else line }
}

fn Parser.add_line(edit self, line: [u8], edit slots: List<u8>) {
  @line_count += 1
  content = content_of(line) else return
  parsed = record.parse_record(content, @name_bytes) catch problem {
    fail BadLine { number: @line_count, problem }
  }

  page.push_record(edit slots, @name_bytes, parsed)
}

// Adds the next lines for as long as they're like "7,19.99,tea" and in ASCII, and returns how many.
// Any other is left to `parse_record`, which decides what's wrong.
simd fn add_usual_lines(
  input: [u8],
  edit at: Size,
  name_bytes: NameBytes,
  edit slots: List<u8>,
) -> Size {
  width = slot_bytes(name_bytes)
  first = slots.size
  var count = 0
  while count < lines_per_turn and at + look_ahead <= input.size {
    line = input[at..at + look_ahead]
    not_digits = u64(masks.bitmask_x32(k => not line[k].is_digit()))
    id_size = not_digits.trailing_zeros()
    point = masks.clear_first_set_bit(not_digits).trailing_zeros()
    if point > 28 or id_size == 0 or id_size > 19 or not (2 <= point - id_size <= 9) { break }
    (tens, ones) = (line[point + 1], line[point + 2])
    if line[id_size] != ',' or line[point] != '.' or line[point + 3] != ',' { break }
    if not tens.is_digit() or not ones.is_digit() { break }

    name = line[point + 4..][..64]
    name_size = masks.bitmask_x64(k => name[k] is not ' '..='~').trailing_zeros()
    if name_size > 62 or name_size > name_bytes { break }
    end = name_size + Int(name[name_size] == '\r')
    if name[end] != '\n' { break }

    // The name is stored as 64 bytes, whose last zeros may reach the next slot before it's filled.
    if count == 0 { slots.grow_by(lines_per_turn * width + 64, 0) }
    edit slot = slots[first + count * width..][..name_offset + 64]
    whole = digits.read_short(line[id_size + 1..], point - id_size - 1)
    price = Int(whole) * 100 + Int(tens - '0') * 10 + Int(ones - '0')
    page.put_numbers(edit slot, digits.read(line, id_size), price, name_size)
    kept = u8(name_size)
    var padded = [u8(0); 64]
    for k in 0..64 {
      padded[k] = if u8(k) < kept { name[k] } else { 0 }
    }

    slot[name_offset..].copy_from(padded)
    count += 1
    at += point + 4 + end + 1
  }

  slots.truncate(first + count * width)
  count
}
