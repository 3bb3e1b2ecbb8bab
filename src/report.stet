// What the command shows.
import printf
import ./engine { Outcome }

fn counted(count: Int, noun: Str) -> Text { count.with_noun(noun, "{noun}s") }

fn size_text(bytes: Int) -> Text { printf.format_size(bytes, :binary) }

pub fn search_summary(outcome: Outcome) -> Text {
  found = counted(outcome.found, "record")
  pages = counted(outcome.pages_read, "page")
  "found {found}, read {pages}, wrote {size_text(outcome.bytes_written)}"
}
