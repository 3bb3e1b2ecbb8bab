// Lengthens and shortens `records`, where the pages are after the table's own.
part of pager

// Puts records after the first `record_count`, and returns how many. `next` adds the slots of a few
// more to an empty list, or none at the end. They aren't part of the table until a commit counts
// them, so new pages needn't go through the journal.
pub fn Pager.append<E>(
  edit self,
  record_count: Size,
  next: fn(Pager, edit List<u8>) fails E | io.Error | DamagedPage,
) -> Size {
  // An entry that may not be durable could still need the pages after the records.
  proved require not @is_unapplied()
  claim @batch.size() <= old @batch.size() + Int(record_count % @per_page > 0)
  claim if succeeds { durable.are_writes_synced() } except [next]

  width = slot_bytes(@shape.name_bytes)
  page_count = @pages_for(record_count)
  var writer = PageWriter(@shape.name_bytes, page_count)
  var slots = List<u8>(), end = record_count
  var first_offset: Size? = none  // where the first new record is in the batch, if it is

  @truncate(page_count)  // An insert that was killed may have left pages here.
  @extremes_file.open_to_write(@turn.folder)
  loop {
    invariant @batch.size() <= old @batch.size() + Int(first_offset is not none)
    invariant end >= record_count and (first_offset is none or record_count % @per_page > 0)
    invariant page_writer.has_only_written(@saved.file, @extremes_file.writable())

    slots.clear()
    next(self, edit slots)
    if slots.is_empty() { break }
    on_last_page = slots.first_items(max(page_count * @per_page - end, 0) * width)
    if on_last_page.size > 0 {
      offset = first_offset else @hold(record_count)
      first_offset = offset
      @batch.buffer()[offset + (end - record_count) * width..][..on_last_page.size]
        .copy_from(on_last_page)
    }

    end += slots.size / width
    @stamp_extremes(@pages_for(end))
    writer.add_slots(@saved.file, @extremes_file.writable(), slots[on_last_page.size..])
  }

  writer.finish(@saved.file, @extremes_file.writable())
  end - record_count
}

// Gives back the space of any pages after these records. If it fails, a later run does it.
pub fn Pager.trim(edit self, record_count: Size) {
  claim before Pager.truncate(_, kept) { kept * (old @per_page) >= record_count }
  claim never uses files except [files.read, Pager.truncate]
  claim bytes_sent() <= @bytes_written - old @bytes_written <= trim_bytes

  page_count = @pages_for(record_count)
  {
    if @saved.file.size() > page_count * page_bytes { @truncate(page_count) }
  } catch _ {}
}

// Space whose sync has failed can't be trusted until it's been cut off, even if it's written again.
fn Pager.truncate(edit self, page_count: Size) {
  claim before io.File.resize(resized, new_size) {
    new_size == page_count * page_bytes
      or any ExtremesFile.writable returned other { other.name == resized.name }
  }

  @saved.file.resize(page_count * page_bytes)
  @extremes_file.open_to_write(@turn.folder)
  if @extremes_file.has_more_than(page_count) {
    @bytes_written += extremes.entry_bytes
    @extremes_file.truncate(page_count, @stamp)
  }
}
