# Notes

## Open questions
- Which should give way when overlapping searches each take over 0.8 s: the second that a search may
  wait for its turn, or the sorting? Here the wait keeps its limit, so none may get a turn until the
  load eases. On four cores and 5 million records, 64 loops that each printed much of the table
  stopped it from being sorted. 16 such loops didn't, and nor did 64 narrow ones.

## Rules that must always hold
1. Every published boundary has only cheaper records before it, even after a kill.
2. Rearranging never loses or duplicates a record.
3. A search never writes more than its budget.
4. A search returns every record in its range, once, and no other, whatever its budget.
5. An insert adds all of its records or none, and once it's reported it survives a power cut.
6. No journaled batch has more pages than the table's limit.
7. A search's answer is exactly the records in its range at one moment during its run, however slowly
   it's read and whatever runs beside it.
8. A command that says the table is busy has added no record, so it's safe to run again.
9. No command waits for others for longer than it was told to.

## Other rules that a user would notice
- Ids may repeat, so a line that's inserted twice is two records. There are no deletes or price
  changes.
- A price has at most two decimal places, and is from 0 to 9999999999999999.99. An id fits in 64
  unsigned bits. A price may also be written as `+5`, `.5`, `1.500` or `1e2`, but is never rounded.
- A name is all that follows the second comma, with no quoting. It's UTF-8, has no control
  characters, line separators or marks of text direction, and may be empty. Blank lines are skipped,
  and there's no header line.
- A piece with no more than a page of records isn't split, and no boundary is made at 0.
- A piece has one split under way at a time. A search finishes that before it starts its own.
- A changed page costs a budget twice, once in the journal and once in place. A search only takes a
  step that it could pay for at its worst, so under about 25K plus the index it rearranges nothing.
- The batch or ripple that a killed run leaves is finished by the next insert, or by searches from
  their budgets. A search that can't afford that batch rearranges nothing, and still answers.
- A search whose writes fail or aren't allowed still answers, warns, and exits with 0. So does an
  insert whose records are saved but whose ripple fails, or whose output is lost. Any other command
  exits with 141 if its reader closes the pipe.
- An insert that's killed, or that says its records "may be in", has added all of them or none.
  Count them before you retry.
- Logging a search's cost takes 28 bytes of its budget, and a search with less isn't logged. Nor is
  one that gets no turn to rearrange, or ends early, as with `| head`. A power cut may lose the latest
  entries. Removing the file `costs` starts the history again.
- "Pages read" counts reads of `records`, and not of the index or the extremes. A page that a
  search reads twice counts twice.
- A search that may write waits for its turn even if it then finds nothing to rearrange. If another
  search gets the turn, and is still rearranging when the first one's `--wait` ends, the first is busy.
- A command that's suspended, as by Ctrl-Z, keeps its turn or its place in line.
- `create` on a table that's in use waits for it, and so may say that it's busy and not that it exists.
- Commands from before `--wait` can safely run beside these, but don't wait in line.
- A search that meets a damaged page exits with 1, and what it has printed is incomplete. It doesn't
  meet the pages that it skips, so only `check` is sure to find damage.
- `create` refuses a folder that already has `journal`, `journal2`, `progress`, `extremes`, `costs`
  or a `records` that isn't empty, even if they're left from a table. Other files are left alone.
- A table is its whole folder, so copy all of it. Removing `extremes` or `progress` loses no records.
- A table from the first version opens as it is. Once it has been written to, the first version
  refuses it. Its pages get extremes as they're rewritten.
- An insert through pieces needs disk space for its records twice, until its ripple ends. If it's
  killed or the disk fails, the next insert, or search that rearranges, gives that space back.
- Piped input over 1 MiB waits in an unnamed file in the table's folder. A file is read with the
  table held.
