// A pass covers the guests that are there at its first step, and no others.
import pagemerge { Host, Step, min_budget, page_size }
import ./helpers { run_passes }

test "a pass ends, and twins merge, though a large guest is cloned before every step" {
  var host = Host.new()
  ann = host.add_guest(8192, :allowed, :empty)
  bo = host.add_guest(2, :allowed)
  for number in 1..=8 {
    _ = host.clone_guest(ann, :allowed)
    step = host.scan()
    expect step.finished_pass == (number == 5)
    if number == 5 { expect step.work == 133 }
    for address in [0, page_size] { expect host.is_merged(bo, address) == (number == 8) }
  }
}

test "a guest that's added during a pass waits for the next, even in a removed guest's slot" {
  var host = Host.new()
  _ = host.add_guest(200, :allowed)
  replaced = if each(true, false) { some(host.add_guest(1, :allowed)) } else { none }
  expect not host.scan().finished_pass
  if replaced is some(guest) { host.remove_guest(guest) }
  bo = host.add_guest(2, :allowed)
  for address in [0, page_size] { host.write(bo, address, "twin") }

  run_passes(edit host, 2)
  expect not host.is_merged(bo, 0) and not host.is_merged(bo, page_size)
  run_passes(edit host, 1)
  expect host.is_merged(bo, 0) and host.is_merged(bo, page_size)
}

test "guests with no pages add no work to the pass that they're added in" {
  var host = Host.new()
  _ = host.add_guest(1000, :allowed, :empty)
  added_each_step = each(0, 200)
  for _ in 0..7 {
    expect host.scan(min_budget) == Step { work: 129, pages: 129 }
    for _ in 0..added_each_step { _ = host.add_guest(0, :allowed) }
  }

  expect host.scan(min_budget) == Step { work: 98, pages: 97, finished_pass: true }
}
