// Merges sorted runs of slots, with a page of each in memory.
import ./index { Span }
import ./page { Page, page_bytes }
import ./pager { Pager }

// The next record of a run.
data Head { price: Int, run: Size }

fn is_before(first: Head, second: Head) -> Bool { first.price < second.price }

pub type Merge { runs: List<Span>, run_pages: List<u8>, heads: Heap<Head> }

// No run may be empty.
pub fn start(take runs: List<Span>, pages: Pager) -> Merge {
  run_pages = List.filled(runs.size * page_bytes, u8(0))
  var merge = Merge { runs, run_pages, heads: Heap() }
  for run in 0..merge.runs.size {
    merge.load(run, pages)
    merge.heads.push(merge.head_of(run, pages), is_before)
  }

  merge
}

fn Merge.load(edit self, run: Size, pages: Pager) {
  pages.read_page(@runs[run].start / pages.per_page, edit @run_pages.chunk(run, page_bytes))
}

fn Merge.page_of(self, run: Size, pages: Pager) -> Page {
  number = @runs[run].start / pages.per_page
  Page { number, name_bytes: pages.shape.name_bytes, bytes: @run_pages.chunk(run, page_bytes) }
}

fn Merge.head_of(self, run: Size, pages: Pager) -> Head {
  Head { price: @page_of(run, pages).price_at(@runs[run].start % pages.per_page), run }
}

// Adds the cheapest records that are left, until `slots` has at least this size.
pub fn Merge.fill(edit self, pages: Pager, edit slots: List<u8>, size: Size) {
  while slots.size < size and @heads.peek()?.run is some(run) {
    slots.extend(@page_of(run, pages).bytes_at(@runs[run].start % pages.per_page))
    @runs[run].start += 1
    if @runs[run].size() == 0 {
      @heads.pop(is_before)
    } else {
      if @runs[run].start % pages.per_page == 0 { @load(run, pages) }
      @heads.replace_first(@head_of(run, pages), is_before)
    }
  }
}
