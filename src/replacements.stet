// Reads the table for the records that a feed takes out, and makes those that take their place. A
// repriced record is taken out too, and comes back as a copy.
import ./feed { Feed }
import ./page { Page, page_bytes }
import ./pager { Pager }
import ./record { Record }

pub type Replacements {
  record_count: Size,
  next_page: Size = 0,
  next_change: Size = 0,
  buffer: List<u8> = List.filled(page_bytes, u8(0)),
  pub readonly removed_ids: Set<u64> = Set(),  // those of the feed's ids that have records
  pub readonly removed_count: Size = 0,
}

// The table's records have to fill its first slots.
pub fn Replacements.new(record_count: Size) -> Replacements { Replacements { record_count } }

// Adds more of the new records, until `slots` has at least this size or there are none left.
pub fn Replacements.fill(edit self, feed: Feed, pages: Pager, edit slots: List<u8>, size: Size) {
  claim every id in @removed_ids { (old @removed_ids).has(id) or feed.changes.has(id) }

  while slots.size < size and @next_page < pages.pages_for(@record_count) {
    @read_next_page(feed, pages, edit slots)
  }

  while slots.size < size and @next_change < feed.changes.size {
    if feed.changes.value_at(@next_change) is :set(price, name) {
      id = feed.changes.key_at(@next_change)
      page.push_record(edit slots, pages.shape.name_bytes, Record { id, price, name })
    }

    @next_change += 1
  }
}

fn Replacements.read_next_page(edit self, feed: Feed, pages: Pager, edit slots: List<u8>) {
  claim every id in @removed_ids { (old @removed_ids).has(id) or feed.changes.has(id) }

  pages.read_page(@next_page, edit @buffer)
  current = Page { number: @next_page, name_bytes: pages.shape.name_bytes, bytes: @buffer }
  for place in 0..min(pages.per_page, @record_count - @next_page * pages.per_page) {
    id = current.id_at(place)
    change = feed.changes.get(id) else continue
    @removed_ids.add(id)
    @removed_count += 1
    if change is :price(price) {
      page.push_record(edit slots, current.name_bytes, Record { ..current.record_at(place), price })
    }
  }

  @next_page += 1
}
