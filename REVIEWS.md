# Reviews

## 2027-01-08, of 0075e17

Three bugs. The inputs use this, which makes a table:

    fill() {
      cracker create $1
      seq $2 | awk -v m=$3 '{ print $1 "," $1 * m % 100000 / 100 ",item" }' | cracker insert $1
    }

### 1. Switching to a rebuilt table while a command runs ruins both tables

    fill old 100000 7919; fill new 100000 104729; ln -s old shop
    cracker search shop 0 999 --budget 0 | (sleep 0.3; wc -l) &
    sleep 0.1; cracker search shop 200 300 --count &
    sleep 0.1; ln -sfn new shop; wait
    cracker search shop 200 300 | wc -l

**Right:** 10001, as in either table. Nothing ran but searches, and no file of a table was touched by
hand. Each command should use one table or the other, or fail and change nothing (NOTES.md, rules 1,
4 and 7).

**Seen:** 1001, and 9960 with `--count`, both with exit 0 and no warning. It lasts: `new` now has
false boundaries, and `check` fails on both tables. The first search is only there to make the timing
easy. It also happened with one search that waited for nobody, and a switch 15 ms after its start.
`mv shop old; mv new shop` does the same as the link.

With `echo 0,5,mug | cracker insert shop` in place of the second search, it prints `inserted 1
record` and exits with 0. But the mug is in neither table (rule 5), and `new` has a record `0,0.00,`
that nobody inserted. With an insert waiting and `rm -r shop; mv new shop`, 19 of the new table's
records were replaced by the old table's, and `check` said ok.

### 2. Removing `extremes` during a search gives wrong answers, and a false boundary

    fill shop 1000000 7919; cracker search shop 0 900 --count --budget 1G
    cracker search shop 200 300 --count --budget 1G & sleep 0.03; rm shop/extremes; wait
    cracker search shop 300.01 1000 --count

**Right:** 100010, and then 699990. NOTES.md says that removing `extremes` loses no records, and
doesn't say that the table has to be idle (also rules 1 and 4).

**Seen,** in 6 runs of 10: 13419, with exit 0 and no warning, and `check` then finds a record on the
wrong side of a boundary. The last search then gave 678728, also with exit 0. With the default budget
for the second search, its count was too low in 5 runs of 30, as 94800, and `check` said ok.

### 3. Listing five million records with long names takes minutes

    cracker create shop --name-bytes 1000
    awk 'BEGIN { while (length(n) < 1000) n = n "n"
      for (i = 0; i < 5000000; i++) printf "%d,%.2f,%s\n", i, i * 7919 % 100000 / 100, n }' |
      cracker insert shop
    cracker search shop 0 1000 --cheapest 1000000000 | wc -l

**Right:** the ticket says that listing five million records that have never been searched "takes
seconds, not minutes", and doesn't limit their names. The plain search, piped through `sort -S 50M`
on one thread, took 19 s, though that writes temporary files.

**Seen:** 147 s with the table in the system's cache, and 150 million pages read, or 120 times the
table. Names of 500, 200 and 46 bytes took 64, 16 and 2.7 s. README.md does say that the time grows
with the square of a piece's size, so the owner may prefer to limit the promise to the default names.

### For the owner to decide

- **A copy of a table that's being searched can lose records.** NOTES.md only says to copy the whole
  folder. With default searches running, 9 of 10 copies by `cp -r` lacked 8,000 to 32,000 of a million
  records. Searches of a copy exit with 0, and only `check` complains. Should there be a stated way to
  back up a table that's in use?
- **A feed that's cut short in its last line is applied.** A last line needs no ending, so
  `price,1234,199.99` cut to `price,1234,19` sets 19.00, and `delete,1234` cut to `delete,12` deletes
  another item. Should a feed have to end its last line?
- **A suspended insert or update keeps readers out,** as NOTES.md implies, even if it was only waiting
  and its own `--wait` has passed. With a waiting insert stopped, a search with `--budget 0` ended as
  busy, though nobody held the table.
- **A search that has nothing to rearrange can end as busy,** as NOTES.md says, if another takes the
  table while it waits for a turn. It could have answered at once.
- README.md's gap about `progress` is real, and the owner has already accepted it. After a kill, its
  removal and one damaged byte in the journal, 4,032 records were lost while `check` said ok.

### What else was tried, and held

- 1,755 random histories of 50 inserts, updates and searches, against a model. They had many ties,
  the extreme prices and ids, names of 0 to 4,074 bytes of room, batches of 3 pages and up, and small
  budgets. Writes, syncs and renames were killed or failed, and the optional files were removed or
  cut short between commands.
- Odd prices, names and options. Closed and full streams, input after a header that was already
  read, links, a table piped into itself or made inside another, and `records` or a journal cut short.
- `--cheapest` on five million records, with ties and awkward orders (45 MB at most), and beside
  updates. Feeds that delete or reprice half of five million records, or delete them all.
- Not tried: real power cuts, and older versions of the program.
