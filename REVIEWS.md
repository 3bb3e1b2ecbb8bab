# Reviews

All that's below has been mended or settled. README.md and NOTES.md say what holds now.

## 2027-01-08, of 0075e17

Three bugs. The inputs use this, which makes a table:

    fill() {
      cracker create $1
      seq $2 | awk -v m=$3 '{ print $1 "," $1 * m % 100000 / 100 ",item" }' | cracker insert $1
    }

### 1. Switching to a rebuilt table while a command runs ruins both tables

    fill old 100000 7919; fill new 100000 104729; ln -s old shop
    cracker search shop 0 999 --budget 0 | (sleep 0.3; wc -l) &
    sleep 0.1; cracker search shop 200 300 --count &
    sleep 0.1; ln -sfn new shop; wait
    cracker search shop 200 300 | wc -l

**Right:** 10001, as in either table. Nothing ran but searches, and no file of a table was touched by
hand. Each command should use one table or the other, or fail and change nothing (NOTES.md, rules 1,
4 and 7).

**Seen:** 1001, and 9960 with `--count`, both with exit 0 and no warning. It lasts: `new` now has
false boundaries, and `check` fails on both tables. The first search is only there to make the timing
easy. It also happened with one search that waited for nobody, and a switch 15 ms after its start.
`mv shop old; mv new shop` does the same as the link.

With `echo 0,5,mug | cracker insert shop` in place of the second search, it prints `inserted 1
record` and exits with 0. But the mug is in neither table (rule 5), and `new` has a record `0,0.00,`
that nobody inserted. With an insert waiting and `rm -r shop; mv new shop`, 19 of the new table's
records were replaced by the old table's, and `check` said ok.

### 2. Removing `extremes` during a search gives wrong answers, and a false boundary

    fill shop 1000000 7919; cracker search shop 0 900 --count --budget 1G
    cracker search shop 200 300 --count --budget 1G & sleep 0.03; rm shop/extremes; wait
    cracker search shop 300.01 1000 --count

**Right:** 100010, and then 699990. NOTES.md says that removing `extremes` loses no records, and
doesn't say that the table has to be idle (also rules 1 and 4).

**Seen,** in 6 runs of 10: 13419, with exit 0 and no warning, and `check` then finds a record on the
wrong side of a boundary. The last search then gave 678728, also with exit 0. With the default budget
for the second search, its count was too low in 5 runs of 30, as 94800, and `check` said ok.

### 3. Listing five million records with long names takes minutes

    cracker create shop --name-bytes 1000
    awk 'BEGIN { while (length(n) < 1000) n = n "n"
      for (i = 0; i < 5000000; i++) printf "%d,%.2f,%s\n", i, i * 7919 % 100000 / 100, n }' |
      cracker insert shop
    cracker search shop 0 1000 --cheapest 1000000000 | wc -l

**Right:** the ticket says that listing five million records that have never been searched "takes
seconds, not minutes", and doesn't limit their names. The plain search, piped through `sort -S 50M`
on one thread, took 19 s, though that writes temporary files.

**Seen:** 147 s with the table in the system's cache, and 150 million pages read, or 120 times the
table. Names of 500, 200 and 46 bytes took 64, 16 and 2.7 s. README.md does say that the time grows
with the square of a piece's size, so the owner may prefer to limit the promise to the default names.

### For the owner to decide

- **A copy of a table that's being searched can lose records.** NOTES.md only says to copy the whole
  folder. With default searches running, 9 of 10 copies by `cp -r` lacked 8,000 to 32,000 of a million
  records. Searches of a copy exit with 0, and only `check` complains. Should there be a stated way to
  back up a table that's in use?
- **A feed that's cut short in its last line is applied.** A last line needs no ending, so
  `price,1234,199.99` cut to `price,1234,19` sets 19.00, and `delete,1234` cut to `delete,12` deletes
  another item. Should a feed have to end its last line?
- **A suspended insert or update keeps readers out,** as NOTES.md implies, even if it was only waiting
  and its own `--wait` has passed. With a waiting insert stopped, a search with `--budget 0` ended as
  busy, though nobody held the table.
- **A search that has nothing to rearrange can end as busy,** as NOTES.md says, if another takes the
  table while it waits for a turn. It could have answered at once.
- README.md's gap about `progress` is real, and the owner has already accepted it. After a kill, its
  removal and one damaged byte in the journal, 4,032 records were lost while `check` said ok.

### What else was tried, and held

- 1,755 random histories of 50 inserts, updates and searches, against a model. They had many ties,
  the extreme prices and ids, names of 0 to 4,074 bytes of room, batches of 3 pages and up, and small
  budgets. Writes, syncs and renames were killed or failed, and the optional files were removed or
  cut short between commands.
- Odd prices, names and options. Closed and full streams, input after a header that was already
  read, links, a table piped into itself or made inside another, and `records` or a journal cut short.
- `--cheapest` on five million records, with ties and awkward orders (45 MB at most), and beside
  updates. Feeds that delete or reprice half of five million records, or delete them all.
- Not tried: real power cuts, and older versions of the program.

## 2027-01-08, a second review, of bb8b94c

One more bug, and it's a narrow one. The code hasn't changed since the review above, so its three are
still open. The inputs use this:

    rows() { seq $1 $2 | awk '{ print $1 "," $1 * 7919 % 100000 / 100 ",item" }'; }

### 4. Undoing an upgrade from a backup gives wrong answers, and later loses inserted records

`first` is the first version, built from 01fdcdd. Nothing runs at the same time as anything else.

    first create shop; rows 1 100000 | first insert shop
    cp -r shop backup
    cracker search shop 200 300 --count        # try the new version
    cp backup/* shop                           # go back to the old one
    rows 100001 150000 | first insert shop
    first check shop                           # ok: 150,000 records
    cracker search shop 200 300 | wc -l        # upgrade again
    echo 0,5,mug | cracker insert shop

**Right:** the search finds about 15,000 records and the table ends with 150,001, or else the program
refuses the folder and changes nothing. The backup had the whole folder, as NOTES.md asks. The first
version finds the restored table sound, and "a table from the first version opens as it is" (also
rules 1, 4 and 5).

**Seen:** 1000, with exit 0 and no warning. The insert reports success and leaves 100,001 records, and
the 50,000 are gone for good. `check` does complain, but only of the extremes. Searching straight after
the restore, the count was wrong with exit 0 for 5 ranges of 6, and for the other the table was
refused as "the journal is damaged".

It needs no old version if a backup leaves out `extremes`, whose removal NOTES.md says loses no records:

    cracker create shop; rows 1 100000 | cracker insert shop
    cp -r shop backup; rm backup/extremes
    cracker search shop 200 300 --count; cp backup/* shop
    cracker search shop 200 300 | wc -l

That gives 1010 for 10001, with exit 0. It also publishes a false boundary, so removing `extremes`
afterward doesn't help. Restoring into an empty folder works, and so does copying back all six files.
The owner may prefer just to require that, but nothing says so today.

### For the owner to decide

- **One damaged page and one insert stop searches of every range.** Insert `rows 1 100000`, search
  200 to 300 and 900 to 950, and change a byte of page 1428 of `records`, where 900 begins. Searching
  200 to 300 still works. Then `echo 0,5,mug | cracker insert shop` warns and exits with 0. From there
  on that search exits with 1, as do inserts and updates. With `--budget 0` it still answers rightly,
  but the error doesn't say so. Should a search answer and warn, as it does when its writes fail?
- **A price with a comma is taken as a lower price.** `1,1,299.00,TV` is inserted at 1.00, with the
  name `299.00,TV`, and `2,19,99,kettle` at 19.00. A feed's `set` does the same. That follows NOTES.md's
  rule for names, but a shop would sell the TV for 1.00. Should such a line be refused, or get a warning?

### What else was tried, and held

- Power cuts, replayed from the built program's system calls by dropping or tearing what wasn't synced:
  16,661 of them in 1,598 histories against a model, with kills and failing writes. Half of the
  histories mixed in five older versions, which read the table rightly or refused it. The one failure
  came from the fault that c94a05b shows, in a version from before its fix.
- 2,114 runs in which an insert, an update or a search met an error at each of its file calls in turn,
  reads and locks included. Also `ulimit -f` and `ulimit -n`.
- 8,532 cases of a kill, and then damage to one file. None gave a quiet wrong answer, though damage
  can undo a whole insert or update that was killed just after it was saved, and so never reported.
- Crowds of up to 66 real processes, where no command took over 2.2 s. Beside updates that were killed
  at random, each of 4,402 answers was the table at one moment.
- `pieces` during 1,390 unfinished updates, and the bytes that searches really write on small budgets.
- On five million records, ten-line feeds whose ids have up to ten records each (19.8% of the table at
  most), and `--cheapest` over pieces of awkward sizes (58 MB at most). Ids chosen to collide in a hash.
- Odd folder names, and input from sockets, terminals, named pipes and pipes that don't block.
- Not tried: a real power cut, several users sharing a table, and a network file system.
