import sim
import ./record { Price, Record }

// The plain version, which takes the input whole.
fn plain_records(input: [u8], max_name_bytes: Size) -> List<Record> {
  var records = List<Record>(), number = 0
  for line in (input.strip_prefix("\u{feff}") else input).split('\n') {
    number += 1
    if line.trim().is_empty() { continue }
    parsed = record.parse_record(line.strip_suffix("\r") else line, max_name_bytes) catch problem {
      fail BadLine { number, problem }
    }

    records.push(parsed)
  }

  records
}

fn slots_of(records: [Record], name_bytes: NameBytes) -> List<u8> {
  var slots = List<u8>()
  for it in records { page.push_record(edit slots, name_bytes, it) }

  slots
}

fn parse(input: [u8], name_bytes: NameBytes, chunk_bytes: Size = 1000) -> List<u8> {
  var parser = Parser(name_bytes), slots = List<u8>()
  for chunk in input.chunks(chunk_bytes) { parser.feed(chunk, edit slots) }
  parser.end_line(edit slots)
  slots
}

test "a spreadsheet's export is read, with its mark, its line endings and its blank lines" {
  expect parse("\u{feff}1,2.50,tea, green\r\n\r\n2,3,", 10) == slots_of(
    [Record { id: 1, price: 250, name: "tea, green" }, Record { id: 2, price: 300, name: "" }],
    10,
  )
}

test "a bad line is refused by its number" {
  expect parse("1,2,a\n\n3,4", 4) fails BadLine { number: 3, problem: :missing_field }
  expect parse("-1,2,a", 4) fails BadLine { number: 1, problem: :bad_id }
  expect parse("1,free,a", 4) fails BadLine { number: 1, problem: :bad_price }
  expect parse("1,2,café", 4) fails BadLine { number: 1, problem: :long_name(4) }
  expect parse("1,2,\u{1b}", 4) fails BadLine { number: 1, problem: :control_character }
  expect parse([0xff], 4) fails BadLine { number: 1, problem: :not_utf8 }
}

test "a record's line reads back as the record" (id: u64, price: Price) {
  written = Record { id, price, name: each("", " a, \"b\" ", "café") }
  expect parse("\n" + written.line(), 10) == slots_of([written], 10)
}

const ids: List<Text> = [
  "0",
  "007",
  "12345678",
  "1234567890123456",
  "9999999999999999999",
  "18446744073709551615",
  "18446744073709551616",
  "",
  "+1",
  " 1",
  "1:",
  "\u{feff}1",
]

const prices: List<Text> = [
  "0.00", "19.99", "0019.90", "12345678.01", "9999999999999999.99", "10000000000000000.00",
  ".99", "5", "5.", "5.5", "5.555", "5.5:", "5./5", "-0.00", "+1.00", "",
]

const names: List<Text> = [
  "",
  "tea",
  " a, b ~",
  "0123456789",
  "01234567890",
  "thé",
  "a\tb",
  "a\u{7f}",
]

fn outcome(parse_input: fn() -> List<u8> fails BadLine) -> (List<u8>, BadLine?) {
  (parse_input() catch bad { return ([], bad) }, none)
}

fn expect_as_plain(input: [u8], chunk_bytes: Size) {
  expect outcome(() => parse(input, 10, chunk_bytes))
    == outcome(() => slots_of(plain_records(input, 10), 10))
}

test "lines near the usual shape are read as the plain version reads them" {
  for id in ids {
    for price in prices {
      expect_as_plain("\n{id},{price},tea\n{"1,2.00,more\n".repeat(9)}", 1000)
    }
  }

  more_lines = each(0, 9)
  for name in names {
    for ending in ["\n", "\r\n", "\r\r\n", "\r", ""] {
      expect_as_plain("\n1,2.00,{name}{ending}{"1,2.00,more\n".repeat(more_lines)}", 1000)
    }
  }
}

test "a name of any size is read whole, or refused" (name_bytes: u8) {
  input = List.filled_by(140, size => "{size},1.00,{"n".repeat(size / 2)}\n").join("")
  expect outcome(() => parse(input, name_bytes, input.size))
    == outcome(() => slots_of(plain_records(input, name_bytes), name_bytes))
}

test "it doesn't matter where the chunks end" (
  chunk_bytes: u8,
  line_count: u8,
  damage: (u16, u8)?,
) {
  var input = copy sim.one_of(["", "\u{feff}"]).bytes
  for _ in 0..line_count % 32 {
    line = "{ids[Sim.below(5)]},{prices[Sim.below(5)]},{names[Sim.below(4)]}"
    input.extend(line + sim.one_of(["\n", "\r\n", "\n \n"]))
  }

  if damage is some((at, byte)) and input.size > 0 { input[Int(at) % input.size] = byte }
  expect_as_plain(input, Int(chunk_bytes) + 1)
}
