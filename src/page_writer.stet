// Writes pages in the record file, along with their extremes. Neighbors go in one call.
import io
import ./durable { bytes_sent }
import ./extremes
import ./page { NameBytes, Page, page_bytes, records_per_page, slot_bytes }

const pages_per_write = 16

// What a page takes in the two files.
pub const bytes_per_page = page_bytes + extremes.entry_bytes

pub type PageWriter {
  name_bytes: NameBytes,
  first_page: Size = 0,                 // the number of the first page that hasn't been written
  unwritten: List<u8> = [],             // sealed pages, and then perhaps some slots of the next
  pub readonly bytes_written: Int = 0,  // including those of a write that failed
}

pub fn PageWriter.new(name_bytes: NameBytes, first_page: Size = 0) -> PageWriter {
  PageWriter { name_bytes, first_page }
}

// What `bytes_written` will be once the pages that it has been given are written.
pub spec fn PageWriter.total(self) -> Int {
  @bytes_written + @unwritten.size.ceil_div(page_bytes) * bytes_per_page
}

// Whether this page has been written in its place in the file.
pub spec fn is_written(file: io.File, number: Int, bytes: [u8]) -> Bool {
  any io.File.write_at(to, at, data) returned _ {
    to.name == file.name and appears_at(data, bytes, number * page_bytes - at)
  }
}

// Whether it has this page, and has yet to write it.
pub spec fn PageWriter.is_waiting(self, number: Int, bytes: [u8]) -> Bool {
  appears_at(@unwritten, bytes, (number - @first_page) * page_bytes)
}

pub spec fn PageWriter.has_whole_pages(self) -> Bool { @unwritten.size % page_bytes == 0 }

// Whether `finish` would sync every file that has been written to.
pub spec fn has_only_written(file: io.File, extremes_file: io.File) -> Bool {
  every io.File.write_at(to, _, _) returned _ {
    to.name == file.name or to.name == extremes_file.name
  }
}

// Adds a sealed page.
pub fn PageWriter.add_page(
  edit self,
  file: io.File,
  extremes_file: io.File,
  number: Size,
  bytes: [u8],
) {
  require bytes.size == page_bytes
  claim bytes_sent() <= @bytes_written - old @bytes_written
  claim @bytes_written <= (old self).total()
  claim if succeeds { @total() <= (old self).total() + bytes_per_page }

  count = @unwritten.size / page_bytes
  if number != @first_page + count or count == pages_per_write {
    @write(file, extremes_file)
    @first_page = number
  }

  @unwritten.extend(bytes)
}

// Lays slots out in pages, after those that it has had.
pub fn PageWriter.add_slots(edit self, file: io.File, extremes_file: io.File, slots: [u8]) {
  claim if succeeds { has_only_written(file, extremes_file) }

  room = records_per_page(@name_bytes) * slot_bytes(@name_bytes)
  var at = 0
  while at < slots.size {
    part = slots[at..].first_items(room - @unwritten.size % page_bytes)
    @unwritten.extend(part)
    at += part.size
    if @unwritten.size % page_bytes == room { @end_page() }
    if @unwritten.size == pages_per_write * page_bytes { @write(file, extremes_file) }
  }
}

fn PageWriter.end_page(edit self) {
  at = @unwritten.size / page_bytes
  @unwritten.grow_to((at + 1) * page_bytes, 0)
  page.seal(@first_page + at, edit @unwritten.chunk(at, page_bytes))
}

// Whether these are the entries for the first `count` of the pages that it has yet to write.
spec fn PageWriter.are_described_by(self, entries: [u8], count: Int) -> Bool {
  entries.size == count * extremes.entry_bytes
    and count * page_bytes <= @unwritten.size
    and every at in 0..count {
      Size.of(@first_page + at) is some(number)
        and extremes.describes(
          entries[at * extremes.entry_bytes..(at + 1) * extremes.entry_bytes],
          Page {
            number,
            name_bytes: @name_bytes,
            bytes: @unwritten[at * page_bytes..(at + 1) * page_bytes],
          },
        )
    }
}

fn PageWriter.write(edit self, file: io.File, extremes_file: io.File) {
  claim bytes_sent() <= @bytes_written - old @bytes_written
  claim @bytes_written <= (old self).total()
  claim if succeeds { @total() <= (old self).total() }
  claim if succeeds { has_only_written(file, extremes_file) }
  claim if succeeds and old @unwritten.size >= page_bytes {
    @unwritten.is_empty()
      and io.File.write_at(file, old @first_page * page_bytes, old @unwritten) returned _
  }

  // Each page that it writes gets true extremes, in that page's place in their file.
  claim if succeeds and old @unwritten.size >= page_bytes {
    any io.File.write_at(to, at, entries) returned _ {
      to.name == extremes_file.name
        and at == old @first_page * extremes.entry_bytes
        and (old self).are_described_by(entries, old @unwritten.size / page_bytes)
    }
  }

  claim if old @unwritten.size < page_bytes { @unwritten == old @unwritten }

  count = @unwritten.size / page_bytes
  if count == 0 { return }
  var entries = List<u8>()
  for at in 0..count {
    invariant @are_described_by(entries, at)

    bytes = @unwritten.chunk(at, page_bytes)
    extremes.encode(Page { number: @first_page + at, name_bytes: @name_bytes, bytes }, edit entries)
  }

  @bytes_written += @unwritten.size
  file.write_at(@first_page * page_bytes, @unwritten)
  @bytes_written += entries.size
  extremes_file.write_at(@first_page * extremes.entry_bytes, entries)
  @first_page += count
  @unwritten.clear()
}

// Makes the pages durable, and any stamp that the file of extremes has been given.
pub fn PageWriter.finish(edit self, file: io.File, extremes_file: io.File) {
  claim bytes_sent() <= @bytes_written - old @bytes_written
  claim @bytes_written <= (old self).total()

  if @unwritten.size % page_bytes > 0 { @end_page() }
  @write(file, extremes_file)
  durable.sync(file)
  durable.sync(extremes_file)
}
