// The pages in `records` change in place, a batch at a time.
//
// A batch is committed by saving it in the journal, and only then written in place. Any pages that
// a run finds there, and that may not be in place, become the start of its own batch. So there's no
// separate recovery, a reader needn't write, and a search pays for them like any other pages.
part of pager

// Whether an earlier run left a commit unfinished, or this one has saved an insert.
pub fn Pager.is_unapplied(self) -> Bool { not @progress.is_applied }

pub spec fn Pager.is_batch_in_limit(self) -> Bool { @batch.size() <= @shape.batch_pages }

fn Pager.is_batch_full(self) -> Bool { @batch.size() + max_step_pages > @shape.batch_pages }

// Commits the batch if another step might not fit in it.
pub fn Pager.make_room(edit self, index: Index) {
  proved require @is_batch_in_limit()

  if @is_batch_full() { @commit(index) }
}

// Journals the batch with the index, writes it in place, and starts an empty one.
pub fn Pager.commit(edit self, index: Index) {
  proved require @is_batch_in_limit()
  claim bytes_sent() <= @bytes_written - old @bytes_written
  claim @bytes_written + trim_bytes <= (old self).written_if_committed(index)

  // It changes no record, and if it fails the batch is as it was, but for its checksums.
  claim @row() == (old self).row() and @reads_agree() == (old self).reads_agree()
  claim if succeeds { @batch.size() == 0 } else { @batch.is_sealing_of(old @batch) }

  // No page is overwritten until the journal is saved, and it's only applied once they're synced.
  claim before Pager.write_batch(_) { Pager.save_entry(_, index) returned _ }
  claim never uses files except [
    ExtremesFile.open_to_write,
    Pager.save_entry,
    Pager.write_batch,
    journal_files.note,
  ]

  claim before journal_files.note(_, progress) {
    Pager.save_entry returned _ and (not progress.is_applied or Pager.write_batch returned _)
  }

  // Nor is one overwritten while the entry before could still stand in for a damaged one.
  claim before Pager.write_batch(pages) { journal_files.note(_, pages.progress) returned _ }

  claim if succeeds { Pager.write_batch returned _ and not @is_unapplied() }

  // A file that's disregarded has to go first, or a later entry might accept its stamp.
  @extremes_file.open_to_write(@turn.folder) catch error { fail NotSaved { error } }
  @save_entry(index, in_place: @progress.is_applied)
  {
    @note_progress()
    @write_batch()
    @progress.is_applied = true
    @note_progress()
  } catch io.Error(error) {
    fail NotSaved { error }
  }

  @saved.note_commit(proof_only(@row()))
  @batch.clear()
  proof row.row_is_newest(@batch, 0, @saved.items, @layout())
}

// Until a saved entry is noted, damage to it would pass for a write that was cut short.
pub fn Pager.note_progress(edit self) {
  @bytes_written += progress_bytes
  journal_files.note(@turn.folder, @progress)
}

// Makes the batch and the index durable, together. An entry that's written `in_place` is quicker,
// but if its sync fails, later runs may see it although it will never be durable.
pub fn Pager.save_entry(edit self, index: Index, in_place: Bool) {
  // No journal has more pages than the table's limit.
  proved require @is_batch_in_limit()

  // The newest entry is only replaced all at once, and the one before it stays until it's applied.
  proved require if in_place { not @is_unapplied() }
  claim before journal_files.overwrite(_, sequence) {
    in_place and sequence == (old @progress).next_sequence()
  }

  claim before journal_files.replace(_, sequence) { sequence == (old @progress).next_sequence() }
  claim never uses files except [journal_files.overwrite, journal_files.replace]
  claim if succeeds {
    any journal.encode_head(sequence, _, saved, _) returned head {
      saved == index
        and sequence == (old @progress).next_sequence()
        and (journal_files.overwrite(@turn.folder, sequence, head, @batch.all_pages()) returned _
          or journal_files.replace(@turn.folder, sequence, head, @batch.all_pages()) returned _)
    }
  }

  claim if succeeds { @is_unapplied() }
  claim @batch.is_sealing_of(old @batch) and @row() == (old self).row()
  claim bytes_sent() <= @bytes_written - old @bytes_written

  @batch.seal()
  proof row.seals_are_ignored(@batch, old @batch, @saved.items, @layout())
  sequence = @progress.next_sequence()
  head = journal.encode_head(sequence, @shape, index, @batch)
  @bytes_written += head.size + @batch.size() * page_bytes
  {
    if in_place {
      journal_files.overwrite(@turn.folder, sequence, head, @batch.all_pages())
    } else {
      journal_files.replace(@turn.folder, sequence, head, @batch.all_pages())
    }
  } catch error {
    fail NotSaved { error }
  }

  @progress = Progress { sequence, is_applied: false }
  @stamp = journal.stamp_of(sequence, head)
}

fn Pager.write_batch(edit self) {
  claim bytes_sent() <= @bytes_written - old @bytes_written
  claim @bytes_written <= old @bytes_written + extremes.entry_bytes + @batch.size() * bytes_per_page
  claim if succeeds { durable.are_writes_synced() }
  claim if succeeds {
    every number, offset in @batch.offsets {
      page_writer.is_written(@saved.file, number, @batch.bytes[offset..offset + page_bytes])
    }
  }

  @stamp_extremes(@saved.file.size() / page_bytes)
  var writer = PageWriter(@shape.name_bytes)
  {
    numbers = @batch.offsets.keys().sorted()
    for at, number in numbers {
      invariant bytes_sent() <= extremes.entry_bytes + writer.bytes_written
      invariant writer.total() <= at * bytes_per_page
      invariant page_writer.has_only_written(@saved.file, @extremes_file.writable())
        and writer.has_whole_pages()
      invariant every done in numbers[..at] {
        @batch.get(done) is some(bytes)
          and (writer.is_waiting(done, bytes) or page_writer.is_written(@saved.file, done, bytes))
      }

      writer.add_page(
        @saved.file,
        @extremes_file.writable(),
        number,
        @batch.get(number) else panic("these are the batch's pages"),
      )
    }

    writer.finish(@saved.file, @extremes_file.writable())
  } catch e {
    @bytes_written += writer.bytes_written
    fail e
  }

  @bytes_written += writer.bytes_written
}

fn Pager.stamp_extremes(edit self, page_count: Size) {
  claim bytes_sent() <= extremes.entry_bytes
  claim @bytes_written == old @bytes_written + extremes.entry_bytes

  @bytes_written += extremes.entry_bytes
  @extremes_file.restamp(page_count, @stamp)
}
