test parse_price {
  "19.99"               => 1999
  "5"                   => 500
  "0.5"                 => 50
  "0"                   => 0
  "9999999999999999.99" => 999_999_999_999_999_999
  "10000000000000000"   => none
  "1.999"               => none
  "-1"                  => none
  ""                    => none
}

test "a spreadsheet's export is read, with its mark, its line endings and its blank lines" {
  expect parse_records("\u{feff}1,2.50,tea, green\r\n\r\n2,3,", 10)
    == [Record { id: 1, price: 250, name: "tea, green" }, Record { id: 2, price: 300, name: "" }]
}

test "a bad line is refused by its number" {
  expect parse_records("1,2,a\n\n3,4", 4) fails BadLine { number: 3, problem: :missing_field }
  expect parse_records("-1,2,a", 4) fails BadLine { number: 1, problem: :bad_id }
  expect parse_records("1,free,a", 4) fails BadLine { number: 1, problem: :bad_price }
  expect parse_records("1,2,café", 4) fails BadLine { number: 1, problem: :long_name(4) }
  expect parse_records("1,2,\u{1b}", 4) fails BadLine { number: 1, problem: :control_character }
  expect parse_records([0xff], 4) fails BadLine { number: 1, problem: :not_utf8 }
}

test "a record's line reads back as the record" (id: u64, price: Price) {
  record = Record { id, price, name: each("", " a, \"b\" ", "café") }
  expect parse_records(record.line(), 10) == [record]
}
