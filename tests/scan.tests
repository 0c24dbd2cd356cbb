import pagemerge { Host, Step, min_budget, page_size }
import ./helpers { add_lettered_guest, picture, run_passes, set_letter }

test "twins merge on their second visit, within a guest and between guests" {
  var host = Host.new()
  ann = add_lettered_guest(edit host, "abcc")
  bo = add_lettered_guest(edit host, "xay")
  budget = each(min_budget, 200, 4096, Int.max_value())
  run_passes(edit host, 1, budget)
  expect picture(host, ann) == "abcc" and picture(host, bo) == "xay"
  run_passes(edit host, 1, budget)
  expect picture(host, ann) == "AbCC" and picture(host, bo) == "xAy"
}

test "a write separates only the page that's written, which can merge again" {
  var host = Host.new()
  guest = add_lettered_guest(edit host, "aaab")
  run_passes(edit host, 2)
  set_letter(edit host, guest, 0, 'b')
  expect picture(host, guest) == "bAAb"
  run_passes(edit host, 2)
  expect picture(host, guest) == "BAAB"
}

test "a write of no bytes separates nothing" {
  var host = Host.new()
  guest = add_lettered_guest(edit host, "aa")
  run_passes(edit host, 2)
  host.write(guest, each(0, 5, page_size, 2 * page_size), [])
  expect picture(host, guest) == "AA"
}

test "a page that changed since its last visit waits, even if it changed back" {
  var host = Host.new()
  guest = add_lettered_guest(edit host, "aa")
  changed = each(0, 1)
  run_passes(edit host, 1)
  set_letter(edit host, guest, changed, 'z')
  set_letter(edit host, guest, changed, 'a')
  run_passes(edit host, 1)
  expect picture(host, guest) == "aa"
  run_passes(edit host, 1)
  expect picture(host, guest) == "AA"
}

test "a page that's written while it waits in the tree isn't found by a twin" {
  var host = Host.new()
  guest = add_lettered_guest(edit host, "aa")
  run_passes(edit host, 1)
  expect host.scan(min_budget).pages == 1
  letter: u8 = each('a', 'z')
  set_letter(edit host, guest, 0, letter)
  run_passes(edit host, 1)
  expect picture(host, guest) == "{Char(letter)}a"
}

test "pages that keep changing never merge, are seldom read, and merge once they stop" {
  var host = Host.new(), work = 0
  guest = add_lettered_guest(edit host, "aa")
  for pass in 0..100 {
    for number in 0..2 { set_letter(edit host, guest, number, u8(pass)) }
    step = host.scan()
    expect step.changing == 2 and step.merged == 0
    work += step.work
  }

  // Each page is read on passes 0, 1, 3, 6 and 11, and then on every ninth.
  expect work == 100 * 3 + 2 * 14 * 64
  run_passes(edit host, 18)
  expect host.is_merged(guest, 0)
}

test "a page that's written once merges on its second visit, or its third if it was just added" {
  var host = Host.new()
  guest = add_lettered_guest(edit host, "ab")
  (age, visits) = each((0, 2), (1, 3), (2, 2))
  run_passes(edit host, age)
  set_letter(edit host, guest, 1, 'a')
  run_passes(edit host, visits - 1)
  expect picture(host, guest) == "aa"
  run_passes(edit host, 1)
  expect picture(host, guest) == "AA"
}

test "a guest that refuses sharing is never merged, or even read" {
  var host = Host.new()
  private = add_lettered_guest(edit host, "aab", :refused)
  open = add_lettered_guest(edit host, "ab")
  expect host.scan() == Step { work: 132, pages: 2, changing: 2, finished_pass: true }
  run_passes(edit host, 5)
  expect picture(host, private) == "aab" and picture(host, open) == "ab"
}

test "a step stops at its budget, and the next one carries on" {
  var host = Host.new()
  _ = add_lettered_guest(edit host, "aaaaa")
  expect host.scan(200) == Step { work: 196, pages: 3, changing: 3 }
  expect host.scan(200) == Step { work: 131, pages: 2, changing: 2, finished_pass: true }
  expect host.scan(200) == Step { work: 195, pages: 2, merged: 1 }
}

test "stepping over guests is paid for too" {
  var host = Host.new()
  for _ in 0..200 { _ = host.add_guest(0, :allowed) }
  expect host.scan(150) == Step { work: 150 }
  expect host.scan(150) == Step { work: 50, finished_pass: true }
}

expect Host.new().scan() == Step { finished_pass: true }

test "removing the guest that's being scanned leaves its twins their bytes" {
  var host = Host.new()
  ann = add_lettered_guest(edit host, "abcd")
  bo = add_lettered_guest(edit host, "abb")
  run_passes(edit host, 2)
  set_letter(edit host, ann, 2, 'x')
  set_letter(edit host, ann, 3, 'y')
  expect host.scan(min_budget).pages == 3
  host.remove_guest(ann)
  expect picture(host, bo) == "aBB"

  cy = add_lettered_guest(edit host, "a")
  run_passes(edit host, 3)
  expect picture(host, bo) == "ABB" and picture(host, cy) == "A"
}
