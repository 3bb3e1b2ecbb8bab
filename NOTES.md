# Notes

## Open questions
None.

## Rules that must always hold
1. Every published boundary has only cheaper records before it, even after a kill or the removal of
   `extremes`. An update keeps each boundary at its price, even if its piece is left empty.
2. Rearranging never loses or duplicates a record, and an update never loses, doubles or alters one
   whose id isn't in its feed.
3. A search's answer is exactly the records in its range at one moment during its run, each once. So
   it never has one that was deleted, or one at a price that it no longer has. That holds whatever its
   budget, however slowly it's read and whatever runs beside it, even if `extremes` is removed. With
   `--cheapest N`, it's the first N of those by price, id and name, however the table is arranged.
4. An insert or a feed takes effect whole or not at all, and once it's reported it survives a power
   cut. Running a feed twice in a row leaves the same records as once.
5. A search never writes more than its budget.
6. No journaled batch has more pages than the table's limit.
7. Whatever N is, `--cheapest` adds at most 64 MB to a search's memory.
8. No command waits for others for longer than it was told to. One that says the table is busy has
   changed no record, so it's safe to run again.
9. A command never mixes two tables, whatever happens to the folder's name meanwhile.
10. A backup that's made and restored as README.md says has exactly the table's records at one moment.
    So a reader's turn stays a shared `flock` on the folder, under which only `costs` may change.
11. An older version's table opens as it is. An older version may refuse a table that this one has
    changed, but never misreads it.

## Other rules that a user would notice
- Ids may repeat, so a line that's inserted twice is two records. A line of a feed applies to all the
  records with its id, and counts once.
- A feed's words are in lower case, with no spaces around them. Its line numbers count blank lines.
  Only a feed of no bytes is empty, so even a blank last line or a lone byte-order mark needs a newline.
- A price has at most two decimal places, and is from 0 to 9999999999999999.99. An id fits in 64
  unsigned bits. A price may also be written as `+5`, `.5`, `1.500` or `1e2`, but is never rounded.
- A name is all that follows the second comma, with no quoting. It's UTF-8, has no control
  characters, line separators or marks of text direction, and may be empty. Blank lines are skipped,
  and there's no header line.
- A piece with no more than a page of records isn't split, and no boundary is made at 0.
- A piece has one split under way at a time. A search finishes that before it starts its own.
- A changed page costs a budget twice, once in the journal and once in place. A search only takes a
  step that it could pay for at its worst, so under about 25K plus the index it rearranges nothing.
- The work that a killed run leaves is finished by the next insert or update, or by searches from
  their budgets. A search that can't afford its batch rearranges nothing, and still answers.
- A search whose writes fail or aren't allowed still answers, warns, and exits with 0. So does an
  insert or an update that's saved but whose ripple fails, or whose output is lost. Any other command
  exits with 141 if its reader closes the pipe.
- An insert that's killed, or that says its records "may be in", has added all of them or none.
  Count them before you retry. An update in that state can just be run again, though its report may
  then differ.
- Logging a search's cost takes 28 bytes of its budget, and a search with less isn't logged. Nor is
  one that gets no turn to rearrange, or ends early, as with `| head`. A power cut may lose the latest
  entries. Removing the file `costs` starts the history again.
- "Pages read" counts reads of `records`, and not of the index or the extremes, or the 16 pages at
  most that try out extremes which are in doubt. A page that a search reads twice counts twice.
- A search that may write waits for its turn even if it then finds nothing to rearrange. If another
  search gets the turn, and is still rearranging when the first one's `--wait` ends, the first is busy.
- A command that's suspended, as by Ctrl-Z, keeps its turn or its place in line.
- `create` on a table that's in use waits for it, and so may say that it's busy and not that it exists.
- Commands from before `--wait` can safely run beside these, but don't wait in line.
- A search that meets a damaged page exits with 1, and what it has printed is incomplete. It doesn't
  meet the pages that it skips, so only `check` is sure to find damage.
- `create` refuses a folder that already has `journal`, `journal2`, `progress`, `extremes`, `costs`
  or a `records` that isn't empty, even if they're left from a table. Other files are left alone.
- Removing `extremes` or `progress` loses no records.
- An `extremes` from another state of the table counts as removed, even for `check`, and the next
  write replaces it. So does this version's, once an older version's search has rearranged the table.
- A command that's writing when `extremes` or `progress` is removed may take that for a failing disk.
- A table's files can't be symbolic links, though its folder can.
- The first version refuses its own table once this one has written to it. Such a table's pages get
  extremes as they're rewritten.
- An insert through pieces needs disk space for its records twice, until its ripple ends. If it's
  killed or the disk fails, the next insert, or search that rearranges, gives that space back.
- An update needs the same space for the records that it sets or reprices, or three times theirs
  beyond 64 MiB, and a record's for each id that it finds. So even a delete needs some free space.
- While an update is unfinished, a search holds its ids in memory and may read more pages, and `pieces`
  reads the whole table, to show the pieces as they will be. The version before `update` refuses the
  table as damaged until then, and may after an update that failed. The next insert, update or search
  that rearranges ends that.
- An insert's piped input over 1 MiB waits in an unnamed file in the table's folder, and its file is
  read with the table held. A feed is read into memory before the update waits for its turn.
