// Generated histories of commands, which are run on a table and on a plain list.
import system { FakeDisk }
import ./engine {
  Answer, Budget, Lines, Outcome, Verdict, bytes_sent_to_disk, create_hundred, create_with,
  expect_saved, first_lines, has_taken_effect, insert_as_first_version, numbered, scattered, search,
  sorted_lines, sorted_text, try_insert, try_update,
}
import ./mishap { Lap, Mishap, with_mishap }
import ./plain_feed { SmallPrice, apply_feed }
import ./record { PriceRange, Record }

with Fs, Disk, FileInfo, FileControl = FakeDisk.new()

// The top of a search's range may be past every price.
pub type Bound = Int where 0 <= it <= 130

pub type Action =
  | insert(prices: List<SmallPrice>, is_settled: Bool)
  | first_version_insert(prices: List<SmallPrice>)
  | update(Lines, is_settled: Bool)
  | search(Bound, Bound, Budget, Answer)

// Takes an action on the table and on the model, which is a plain list of its records, and compares
// them. Any mishap strikes while this version's command runs.
pub fn act(action: Action, edit model: List<Record>, mishap: Mishap? = none, lap: Lap = 0) {
  from action

  match action {
    :insert(prices, is_settled) => {
      // A countdown only reaches the end of a small insert.
      records = new_records(if mishap is none { prices } else { prices.first_items(12) }, model)
      changed = model + records
      follow(edit model, changed, mishap, 0, () => try_insert(records, is_settled))
    }
    :first_version_insert(prices) => {
      records = new_records(prices, model)
      insert_as_first_version(records)
      model.extend(records)
    }
    :update(lines, is_settled) => {
      var changed = copy model
      tally = apply_feed(lines, edit changed)
      follow(edit model, changed, mishap, lap, () => try_update(lines, tally, is_settled))
    }
    :search(a, b, budget, answer) => expect_search(
      PriceRange { low: min(a, b), high: max(a, b) },
      budget.bytes,
      answer,
      model,
      mishap,
    )
  }

  expect_saved(model)
}

fn new_records(prices: [SmallPrice], model: [Record]) -> List<Record> {
  numbered(prices.map(price => Int(price)), model.size)
}

// The model is changed if the table is, which has to be so unless there's a mishap.
fn follow(
  edit model: List<Record>,
  changed: [Record],
  mishap: Mishap?,
  lap: Lap,
  command: fn() -> Verdict,
) {
  from changed

  var verdict = Verdict.refused
  with_mishap(mishap, () => { verdict = command() }, lap)
  expect verdict is :done or mishap is not none
  if has_taken_effect(verdict, changed) { model = copy changed }
}

fn expect_search(
  range: PriceRange,
  budget: Size,
  answer: Answer,
  model: [Record],
  mishap: Mishap?,
) {
  sent_before = bytes_sent_to_disk()
  var text = List<u8>(), outcome: Outcome? = none
  with_mishap(mishap, () => {
    outcome = search("t", range, budget, answer, lines => text.extend(lines)) catch _ { none }
  })

  cost = outcome?.cost else {
    expect mishap?.fault == :power_cut
    return
  }

  expected = model.filter(record => range.has(record.price))
  if answer is :cheapest(count) {
    expect cost.found == min(count, expected.size)
    expect text.utf8_lossy() == first_lines(expected, count)
  } else {
    expect cost.found == expected.size
    expect sorted_text(text) == if answer is :count { [] } else { sorted_lines(expected) }
  }

  sent = bytes_sent_to_disk() - sent_before
  expect sent <= cost.bytes_written <= budget
  expect sent == cost.bytes_written or mishap is not none
}

type Actions = List<Action> where it.size <= 10

test "the table agrees with a plain list, and searches keep to their budgets" (actions: Actions) {
  create_hundred()
  var model = scattered(100)
  for action in actions { act(action, edit model) }
}

type History = List<(Action, Mishap, Lap)> where it.size <= 8

test "one mishap after another loses no record, and leaves each boundary true" (history: History) {
  var model = scattered(30)
  create_with(model)
  for (action, mishap, lap) in history { act(action, edit model, mishap, lap) }
}
