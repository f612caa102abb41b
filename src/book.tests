import ./line { Stage }
import ./loss { Loss }

fn printed(ready: Count, per_book: Pieces, cut_into: Pieces = 1) -> Section {
  press = Stage { loss: Loss { setup: 50, running_percent: 0 }, cut_into }
  Section { line: Line { stages: [press], ready }, per_book }
}

fn bound(take sections: List<Section>) -> Book {
  require not sections.is_empty()

  binder = Stage { loss: Loss { setup: 10, running_percent: 1 }, cut_into: 1 }
  Book { sections, binding: Line { stages: [binder] } }
}

fn planned(book: Book, quantity: Count) -> BookPlan { book.plan(quantity) else panic("it's small") }

// Each short section's position, and the sheets that it needs.
fn reprints(book: Book, quantity: Count) -> List<(Size, Count?)> {
  book.shortages(quantity).map(shortage => (shortage.section, shortage.sheets))
}

test "the binder's spoilage is made up in every section" {
  book = bound([printed(0, 1, cut_into: 8), printed(0, 3)])
  expect planned(book, 1000).binding.supply == 1020
  expect planned(book, 1000).sections.map(plan => plan.supply) == [128 + 50, 3060 + 50]
}

test "the scarcest section limits the books, and only it is reprinted" {
  book = bound([printed(5000, 1), printed(3059, 3)])
  expect book.expected() == 999
  expect reprints(book, 1000) == [(1, 51)]
  expect reprints(book, 999).is_empty()
}

test "sections that tie are both reprinted" {
  book = bound([printed(1000, 1), printed(2000, 2)])
  expect reprints(book, 1000) == [(0, 70), (1, 90)]
}

test "a book that's cut from a double set needs half as many sets, rounded up" {
  var book = bound([printed(0, 1)])
  book.binding.stages[0].cut_into = 2
  expect planned(book, 201).binding.supply == 101 + 10 + 2
}

test "a shortage names its section and its sheets" {
  book = bound([printed(5000, 1), printed(3059, 3)])
  expect book.shortages(1000) == [Shortage { section: 1, enough_for: 999, sheets: 51 }]
  expect book.shortages(999).is_empty()
}

test "a shortage that's too large to count is still reported" {
  var book = bound([printed(0, 1)])
  wasteful = Stage { loss: Loss { setup: 0, running_percent: 1_000_000 }, cut_into: 1 }
  book.binding.stages = List.filled(10, wasteful)
  expect book.shortages(1000) == [Shortage { section: 0, enough_for: 0, sheets: none }]
}
