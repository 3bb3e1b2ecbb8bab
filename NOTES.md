# Notes

## Open questions
None.

## Rules that must always hold
1. Every published boundary has only cheaper records before it, even after a kill or the removal of
   `extremes`. An update keeps each boundary at its price, even if its piece is left empty.
2. Rearranging never loses or duplicates a record, and an update never loses, doubles or alters one
   whose id isn't in its feed.
3. A search's answer is exactly the records in its range at one moment during its run, each once. So
   it never has one that was deleted, or one at a price that it no longer has. That holds whatever its
   budget, however slowly it's read and whatever runs beside it, even if `extremes` is removed. With
   `--cheapest N`, it's the first N of those by price, id and name, however the table is arranged.
4. An insert or a feed takes effect whole or not at all, and once it's reported it survives a power
   cut. Running a feed twice in a row leaves the same records as once.
5. A search never writes more than its budget.
6. No journaled batch has more pages than the table's limit.
7. Whatever N is, `--cheapest` adds at most 64 MB to a search's memory.
8. No command waits for others for longer than it was told to. One that says the table is busy has
   changed no record, so it's safe to run again.
9. A command never mixes two tables, whatever happens to the folder's name meanwhile.
10. A backup that's made and restored as README.md says has exactly the table's records at one moment.
    So a reader's turn stays a shared `flock` on the folder, under which only `costs` may change.
11. An older version's table opens as it is. An older version may refuse a table that this one has
    changed, but never misreads it.

## Other rules that a user would notice
**Input**
- Ids may repeat, so a line that's inserted twice is two records. A line of a feed applies to all the
  records with its id, and counts once. Standard error names the first ten that weren't found.
- A price has at most two decimal places, and is from 0 to 9999999999999999.99. An id fits in 64
  unsigned bits. A price may also be written as `+5`, `.5`, `1.500` or `1e2`, but is never rounded.
- A name is all that follows the second comma, with no quoting. It's UTF-8, has no control
  characters, line separators or marks of text direction, and may be empty. Blank lines are skipped,
  and there's no header line. An insert's last line needs no newline.
- A feed's words are in lower case, with no spaces around them. Its line numbers count blank lines.
  Only a feed of no bytes is empty, so even a blank last line or a lone byte-order mark needs a newline.
- An insert's piped input over 1 MiB waits in an unnamed file in the table's folder, and its file is
  read with the table held. A feed is read into memory before the update waits for its turn.

**Searches**
- A piece with no more than a page of records isn't cut, and no boundary is made at 0.
- A piece has one cut under way at a time. A search finishes that before it starts its own.
- `--cheapest` takes a number from 1 to 1000000000, and can't be given with `--count`. It compares ids
  as numbers and names by their bytes, and prints and counts each of several identical records.
- `--cheapest` rearranges as any search does, and uses no temporary file. It reads a piece again for
  each part of the answer that fills its memory. Its cost has the lines that it printed as found.
- A changed page costs a budget twice, once in the journal and once in place. A search only takes a
  step that it could pay for at its worst, so under about 25K plus the index it rearranges nothing.
- Logging a search's cost takes 28 bytes of its budget, and a search with less isn't logged. Nor is
  one that gets no turn to rearrange, or ends early, as with `| head`. A power cut may lose the latest
  entries. Removing the file `costs` starts the history again.
- "Pages read" counts reads of `records`, and not of the index or the extremes, or the 16 pages at
  most that try out extremes which are in doubt. A page that a search reads twice counts twice.

**Taking turns**
- An insert or an update has the table alone, and so does a search while it rearranges. Readers share
  it: `pieces`, `costs`, `check`, and searches that are giving their answer.
- An insert or an update waits for the readers that came before it, and for other inserts and updates
  in any order. Later readers wait behind it, but not behind those that come after them.
- Readers hold back for a search that's waiting to rearrange, for no longer than its 0.9 s. So
  overlapping searches sort the table if each answer takes under 0.8 s, and otherwise may not.
- A search that may write waits for its turn even if it then finds nothing to rearrange. If another
  search gets the turn, and is still rearranging when the first one's `--wait` ends, the first is busy.
- `--wait` is from 0 to 86400. It covers all waiting for others, but not a command's own work or its
  piped input.
- A command that's killed holds nobody up. One that's suspended, as by Ctrl-Z, keeps its turn or its
  place in line.
- `create` on a table that's in use waits for it, and so may say that it's busy and not that it exists.

**Kills and failures**
- The work that a killed run leaves is finished by the next insert or update, or by searches from
  their budgets. A search that can't afford its batch rearranges nothing, and still answers.
- While an update is unfinished, a search holds its ids in memory and may read more pages, and `pieces`
  reads the whole table, to show the pieces as they will be.
- A search whose writes fail or aren't allowed still answers, warns, and exits with 0. So does an
  insert or an update that's saved but fails to move its records into place, or whose output is lost.
  Any other command exits with 141 if its reader closes the pipe.
- An insert that's killed, or that says its records "may be in", has added all of them or none.
  Count them before you retry. An update in that state can just be run again, though its report may
  then differ.
- A search that meets a damaged page exits with 1, and what it has printed is incomplete. It doesn't
  meet the pages that it skips, so only `check` is sure to find damage.

**Files and disk space**
- `create` refuses a folder that already has `journal`, `journal2`, `progress`, `extremes`, `costs`
  or a `records` that isn't empty, even if they're left from a table. Other files are left alone.
- A table's files can't be symbolic links, though its folder can.
- Removing `extremes` or `progress` loses no records, but a command that's writing may take it for a
  failing disk.
- An `extremes` from another state of the table counts as removed, even for `check`, and the next
  write replaces it.
- An insert through pieces needs disk space for its records twice, until they're in place. If it's
  killed or the disk fails, the next insert, or search that rearranges, gives that space back.
- An update needs the same space for the records that it sets or reprices, or three times theirs
  beyond 64 MiB, and a record's for each id that it finds. So even a delete needs some free space,
  though the room of deleted records is then given back.
- On five million records in 1,500 pieces, a feed of ten lines writes less than a fifth of the table.
  That's for `create`'s defaults, and ids that have a few records each.

**Older versions**
- The first version refuses its own table once this one has written to it. Such a table's pages get
  extremes as they're rewritten.
- A version without `update` refuses a table as damaged while an update is unfinished, and may after
  one that failed. The next insert, update or search that rearranges ends that.
- A version without `--wait` can safely run beside this one, but doesn't wait in line.
- Once an older version's search has rearranged a table, this version's `extremes` counts as removed.
