// What the command shows.
import printf
import unicode
import ./engine { Outcome }
import ./index { Index, Piece }
import ./record { price_text }

const bar_width = 30

pub fn counted(count: Int, noun: Str) -> Text { count.with_noun(noun, "{noun}s") }

fn size_text(bytes: Int) -> Text { printf.format_size(bytes, :binary) }

// Anything but zero gets a mark.
fn bar(value: Int, largest: Int) -> Text {
  if value == 0 { "" } else { "#".repeat((value * bar_width).ceil_div(largest)) }
}

pub fn search_summary(outcome: Outcome) -> Text {
  found = counted(outcome.found, "record")
  pages = counted(outcome.pages_read, "page")
  "found {found}, read {pages}, wrote {size_text(outcome.bytes_written)}"
}

pub fn pieces(index: Index, page_count: Size) -> Text {
  all_pieces = index.pieces()
  largest = all_pieces.map(piece => piece.slots.size()).max() else panic("there's always a piece")
  var rows: List<List<Text>> = [["from", "to", "first slot", "records"]]
  for piece in all_pieces {
    rows.push([
      price_text(piece.low),
      piece.above.map(above => price_text(above - 1)) else "up",
      piece.slots.start.with_commas(),
      piece.slots.size().with_commas(),
      bar(piece.slots.size(), largest) + progress(piece),
    ])
  }

  records = counted(index.record_count, "record")
  var text = "{records} on {counted(page_count, "page")}, in {counted(all_pieces.size, "piece")}\n"
  text += unicode.format_table(rows, [:right, :right, :right, :right])
  if index.ripple is not none {
    text += "New records are still on their way to their pieces.\n"
  }

  text
}

fn progress(piece: Piece) -> Text {
  cut = piece.cut_under_way else return ""
  done = piece.slots.size() - (cut.right - cut.left)
  " (splitting at {price_text(cut.price)}, {done * 100 / piece.slots.size()}% done)"
}
