# Notes

## Open questions
- The spec doesn't say what a record holds. Here it's an id, a price and a name. Should ids be
  unique? They aren't checked, as that would take a second index, so a line inserted twice is two
  records.
- The spec gives the write budget no unit. Here it's bytes, and covers all that a search writes.
- The spec has no deletes or price changes, so there are none.

## Rules that must always hold
1. Every published boundary has only cheaper records before it, even after a kill.
2. Rearranging never loses or duplicates a record.
3. A search never writes more than its budget.
4. A search returns every record in its range, once, and no other, whatever its budget.
5. An insert adds all of its records or none, and once it's reported it survives a power cut.
6. No journaled batch has more pages than the table's limit.
