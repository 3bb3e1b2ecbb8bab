// Reads of the files `records` and `extremes`, and what the proofs suppose of them.
//
// A proof can't know what a file holds. So `items` stands for the records that are saved, whatever
// they are, and each read notes whether it agreed with them. The claims about records hold for as
// long as every read has. That the files do give back what was committed is only tested.
import io
import ./extremes { Extremes, ExtremesFile, Window }
import ./item { Item }
import ./page { page_bytes }
import ./row { Layout, has_page }

pub type Saved {
  pub readonly file: io.File,
  pub readonly items: ProofOnly<List<Item>> = proof_only(blank_row()),
  pub readonly reads_agree: ProofOnly<Bool> = proof_only(true),
}
  claim @items.size == slot_limit

// The row goes on past the file's end, so that any slot has a record.
pub const slot_limit = 1 << 58

spec fn blank_row() -> [Item] {
  opaque

  claim result.size == slot_limit

  range_list(0, slot_limit).map(_ => Item { price: 0, bytes: [] })
}

pub fn Saved.new(take file: io.File) -> Saved { Saved { file } }

// Reads pages, and returns the number of bytes that the file had for them. Nothing is supposed of
// those that are `held`, as a commit that failed may have left them half written.
pub fn Saved.read(
  edit self,
  first: Size,
  edit room: [u8],
  held: ProofOnly<Map<Size, Size>>,
  layout: ProofOnly<Layout>,
) -> Int {
  claim @items == old @items and if @reads_agree { old @reads_agree }
  claim if succeeds { 0 <= result <= room.size }
  claim if succeeds and @reads_agree { @agrees_with(room, result, first, held, layout) }

  size = @file.read_at(first * page_bytes, edit room)
  @reads_agree = proof_only(@reads_agree and @agrees_with(room, size, first, held, layout))
  size
}

pub spec fn Saved.agrees_with(
  self,
  bytes: [u8],
  size: Int,
  first: Int,
  held: Map<Size, Size>,
  layout: Layout,
) -> Bool {
  every at in 0..size / page_bytes {
    (Size.of(first + at) is some(number) and held.has(number))
      or has_page(bytes, at * page_bytes, first + at, @items, layout)
  }
}

pub spec fn has_pages(bytes: [u8], first: Int, count: Int, row: [Item], layout: Layout) -> Bool {
  every at in 0..count { has_page(bytes, at * page_bytes, first + at, row, layout) }
}

pub spec fn covers_page(prices: Extremes, number: Int, row: [Item], layout: Layout) -> Bool {
  every slot, item in row {
    if slot / layout.per_page == number { prices.low <= item.price < prices.above }
  }
}

pub fn Saved.extremes_of(
  edit self,
  extremes_file: ExtremesFile,
  edit window: Window,
  number: Size,
  layout: ProofOnly<Layout>,
) -> Extremes? {
  claim @items == old @items and if @reads_agree { old @reads_agree }
  claim if succeeds and @reads_agree and result is some(prices) {
    covers_page(prices, number, @items, layout)
  }

  prices = try window.get(extremes_file, number)
  @reads_agree = proof_only(@reads_agree and covers_page(prices, number, @items, layout))
  prices
}

// Takes note that a commit has put these records in place.
pub fn Saved.note_commit(edit self, items: ProofOnly<List<Item>>) {
  proved require items.size == slot_limit
  claim @items == items and @reads_agree == old @reads_agree

  @items = proof_only(items)
}
