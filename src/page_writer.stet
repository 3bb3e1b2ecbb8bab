// Lays slots out in new pages at the end of the record file.
import io
import ./page { NameBytes, page_bytes, records_per_page, slot_bytes }

const pages_per_write = 64

pub type PageWriter {
  first_page: Size,          // the number of the first page that hasn't been written
  room: Size,                // the bytes of a page that its slots take
  unwritten: List<u8> = [],  // sealed pages, and then the slots of the next
  has_written: Bool = false,
}

pub fn PageWriter.new(first_page: Size, name_bytes: NameBytes) -> PageWriter {
  PageWriter { first_page, room: records_per_page(name_bytes) * slot_bytes(name_bytes) }
}

pub fn PageWriter.add(edit self, file: io.File, slots: [u8]) {
  var at = 0
  while at < slots.size {
    part = slots[at..].first_items(@room - @unwritten.size % page_bytes)
    @unwritten.extend(part)
    at += part.size
    if @unwritten.size % page_bytes == @room { @end_page() }
    if @unwritten.size == pages_per_write * page_bytes { @write(file) }
  }
}

fn PageWriter.end_page(edit self) {
  at = @unwritten.size / page_bytes
  @unwritten.grow_to((at + 1) * page_bytes, 0)
  page.seal(@first_page + at, edit @unwritten.chunk(at, page_bytes))
}

fn PageWriter.write(edit self, file: io.File) {
  file.write_at(@first_page * page_bytes, @unwritten)
  @first_page += @unwritten.size / page_bytes
  @unwritten.clear()
  @has_written = true
}

// Makes the pages durable.
pub fn PageWriter.finish(edit self, file: io.File) {
  if @unwritten.size % page_bytes > 0 { @end_page() }
  if @unwritten.size > 0 { @write(file) }
  if @has_written { file.sync() }
}
