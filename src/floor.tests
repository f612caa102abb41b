import ./layout { Binding, Section }

const cover_press = Place { section: 0, position: 0 }
const text_press = Place { section: 1, position: 0 }
const text_folder = Place { section: 1, position: 1 }
const binder = Place { section: none, position: 0 }
const trimmer = Place { section: none, position: 1 }

fn step(cut_into: Pieces = 1) -> Step { Step { machine_id: 1, cut_into } }

// Covers are four to a sheet, a set has three text pieces, and each set is cut into two books.
fn booklet() -> Layout {
  Layout {
    sections: [
      Section { name: "cover", paper_id: 1, steps: [step(4)] },
      Section { name: "text", paper_id: 1, per_book: 3, steps: [step(2), step()] },
    ],
    binding: Binding { paper_id: 1, steps: [step(), step(2)] },
  }
}

fn printed(layout: Layout) -> Floor {
  var floor = Floor.new(layout)
  floor.issue_paper(0, 30)
  floor.issue_paper(1, 200)
  floor.count(cover_press, 25, 5)
  floor.count(text_press, 150, 10)
  floor.count(text_folder, 290, 4)
  floor
}

test "counts convert through cutting and gathering" {
  var floor = printed(booklet())
  expect floor.waiting(text_press) == 40 and floor.waiting(text_folder) == 6
  expect floor.ready(0) == 100 and floor.ready(1) == 290 and floor.waiting(binder) == 96

  floor.count(binder, 90, 5)
  expect floor.ready(0) == 5 and floor.ready(1) == 5 and floor.waiting(binder) == 1
  expect floor.finished() == 0

  floor.count(trimmer, 88, 1)
  expect floor.waiting(trimmer) == 1 and floor.finished() == 176
}

test "a count of more than is waiting is refused, and changes nothing" {
  var floor = printed(booklet())
  expect floor.count(text_folder, 6, 1) fails NotEnough { waiting: 6 }
  expect floor.count(binder, 0, 97) fails NotEnough { waiting: 96 }
  expect floor.count(trimmer, 1, 0) fails NotEnough { waiting: 0 }
  expect floor == printed(booklet())
}

test "returning paper takes only the blank sheets" {
  var floor = printed(booklet())
  floor.return_paper(1)
  expect floor.waiting(text_press) == 0 and floor.waiting(text_folder) == 6
}

test "without a binding, each whole set is finished" {
  expect printed(Layout { ..booklet(), binding: none }).finished() == 96
}
