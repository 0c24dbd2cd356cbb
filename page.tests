import ./copies { copies_with_room }

test "a page settles on its second visit, and its twin then joins it" {
  var copies = copies_with_room(2), first = Page.zeros(), second = Page.zeros()
  expect first.visit(edit copies, 999) == Visit { outcome: :changing, work: 65 }
  expect second.visit(edit copies, 999) == Visit { outcome: :changing, work: 65 }
  expect first.visit(edit copies, 999) == Visit { outcome: :no_twin, work: 65 }
  expect not first.is_merged(copies)
  expect second.visit(edit copies, 999) == Visit { outcome: :merged, work: 129 }
  expect first.is_merged(copies) and second.is_merged(copies) and copies.count == 1
  expect first.visit(edit copies, 999) == Visit { outcome: :already_settled, work: 1 }
}

test "a write to a merged page leaves its twin alone" {
  var copies = copies_with_room(2), pages = [Page.zeros(), Page.zeros()]
  for _ in 0..2 {
    for edit page in pages { _ = page.visit(edit copies, 999) }
  }

  pages[0].write(edit copies, 1, [9])
  expect pages[0].bytes(copies)[..3] == [0, 9, 0] and pages[1].bytes(copies)[..3] == [0, 0, 0]
  expect not pages[0].is_merged(copies) and not pages[1].is_merged(copies)
}

test "a visit that can't be afforded changes nothing" {
  var copies = copies_with_room(1), page = Page.zeros()
  expect page.visit(edit copies, 64) == Visit { outcome: :over_budget, work: 1 }
  expect page.visit(edit copies, 65).outcome is :changing
  expect page.visit(edit copies, 128) == Visit { outcome: :over_budget, work: 1 }
  expect page.visit(edit copies, 129).outcome is :no_twin
}
