// What the command shows.
import printf
import unicode
import ./costs { Cost }
import ./feed { Tally }
import ./index { Index, Piece }
import ./record { price_text }

const bar_width = 30

pub fn counted(count: Int, noun: Str) -> Text { count.with_noun(noun, "{noun}s") }

fn size_text(bytes: Int) -> Text { printf.format_size(bytes, :binary) }

// Anything but zero gets a mark.
fn bar(value: Int, largest: Int) -> Text {
  if value == 0 { "" } else { "#".repeat((value * bar_width).ceil_div(largest)) }
}

pub fn search_summary(cost: Cost) -> Text {
  found = counted(cost.found, "record")
  "found {found}, read {counted(cost.pages_read, "page")}, wrote {size_text(cost.bytes_written)}"
}

pub fn tally(lines: Tally) -> Text {
  "{lines.added.with_commas()} added, {lines.changed.with_commas()} changed, "
    + "{lines.deleted.with_commas()} deleted, {lines.not_found.with_commas()} not found\n"
}

// Each row averages as many searches as all those before it, so a long history fits on a screen.
pub fn history(searches: [Cost]) -> Text {
  var groups = List<(Text, Cost)>(), start = 0
  while start < searches.size {
    end = min(max(2 * start, 1), searches.size)
    label = if end == start + 1 { "{end}" } else { "{start + 1}-{end}" }
    groups.push((label, average(searches[start..end])))
    start = end
  }

  most_read = groups.map(((_, cost)) => cost.pages_read).max() else return "no searches yet\n"
  var rows: List<List<Text>> = [["searches", "found", "written", "pages read"]]
  for (label, cost) in groups {
    rows.push([
      label,
      cost.found.with_commas(),
      size_text(cost.bytes_written),
      cost.pages_read.with_commas(),
      bar(cost.pages_read, most_read),
    ])
  }

  unicode.format_table(rows, [:right, :right, :right, :right])
}

fn average(searches: [Cost]) -> Cost {
  Cost {
    found: searches.sum(cost => Int(cost.found)) / searches.size,
    pages_read: searches.sum(cost => Int(cost.pages_read)) / searches.size,
    bytes_written: searches.sum(cost => Int(cost.bytes_written)) / searches.size,
  }
}

pub fn pieces(index: Index, page_count: Size) -> Text {
  all_pieces = index.pieces()
  largest = all_pieces.map(piece => piece.slots.size()).max() else panic("there's always a piece")
  var rows: List<List<Text>> = [["from", "to", "first slot", "records"]]
  for piece in all_pieces {
    rows.push([
      price_text(piece.low),
      piece.above.map(above => price_text(above - 1)) else "up",
      piece.slots.start.with_commas(),
      piece.slots.size().with_commas(),
      bar(piece.slots.size(), largest) + progress(piece),
    ])
  }

  records = counted(index.record_count, "record")
  var text = "{records} on {counted(page_count, "page")}, in {counted(all_pieces.size, "piece")}\n"
  text += unicode.format_table(rows, [:right, :right, :right, :right])
  if index.has_job() {
    text += "New records are still on their way to their pieces.\n"
  }

  text
}

fn progress(piece: Piece) -> Text {
  cut = piece.cut_under_way else return ""
  done = piece.slots.size() - (cut.right - cut.left)
  " (splitting at {price_text(cut.price)}, {done * 100 / piece.slots.size()}% done)"
}
