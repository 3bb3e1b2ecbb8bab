// A plain list in place of the pages, for tests to compare with.
import ./index { Slots }
import ./record { Price }

// `id` stands for everything in a record but its price.
pub data PlainItem { id: Int, price: Price }

pub data PlainRow { items: List<PlainItem> }

pub PlainRow is Slots {
  fn price_at(edit self, slot: Size) -> Price { @items[slot].price }
  fn swap(edit self, first: Size, second: Size) { @items.swap(first, second) }
}
