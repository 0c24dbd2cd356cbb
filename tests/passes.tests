// A pass covers the guests that are there at its first step, and no others.
import pagemerge { Backing, GuestId, Host, Sharing, Step, min_budget, page_size }
import ./helpers { add_deepest_twin, add_lettered_guest, colliding_page, run_passes, settle }

test "a pass ends, and twins merge, though a large guest is cloned before every step" {
  var host = Host.new()
  ann = host.add_guest(8192, :allowed, :empty)
  bo = host.add_guest(2, :allowed)
  for number in 1..=8 {
    _ = host.clone_guest(ann, :allowed)
    step = host.scan()
    expect step.finished_pass == (number == 5)
    if number == 5 { expect step.work == 133 }
    for address in [0, page_size] { expect host.is_merged(bo, address) == (number == 8) }
  }
}

test "a guest that's added during a pass waits for the next, even in a removed guest's slot" {
  var host = Host.new()
  _ = host.add_guest(200, :allowed)
  replaced = if each(true, false) { some(host.add_guest(1, :allowed)) } else { none }
  expect not host.scan().finished_pass
  if replaced is some(guest) { host.remove_guest(guest) }
  bo = host.add_guest(2, :allowed)
  for address in [0, page_size] { host.write(bo, address, "twin") }

  run_passes(edit host, 2)
  expect not host.is_merged(bo, 0) and not host.is_merged(bo, page_size)
  run_passes(edit host, 1)
  expect host.is_merged(bo, 0) and host.is_merged(bo, page_size)
}

test "guests with no pages add no work to the pass that they're added in" {
  var host = Host.new()
  _ = host.add_guest(1000, :allowed, :empty)
  added_each_step = each(0, 200)
  for _ in 0..7 {
    expect host.scan(min_budget) == Step { work: 129, pages: 129 }
    for _ in 0..added_each_step { _ = host.add_guest(0, :allowed) }
  }

  expect host.scan(min_budget) == Step { work: 98, pages: 97, finished_pass: true }
}

test "a pass begins with its first step, even one that moves past no page" {
  var host = Host.new()
  _ = add_deepest_twin(edit host, 5)
  expect host.scan(min_budget) == Step { work: min_budget }
  _ = add_lettered_guest(edit host, "a")
  expect host.scan() is Step { pages: 13, changing: 0, finished_pass: true, .. }
}

test "a clone can keep a copy alive, and a search that meets it does the usual work" {
  var host = Host.new()
  _ = host.add_guest(200, :allowed, :empty)
  bo = host.add_guest(1, :allowed, :empty)
  cy = host.add_guest(1, :allowed, :empty)
  host.write(bo, 0, "x")
  settle(edit host)
  host.write(cy, 0, "x")
  run_passes(edit host, 1)
  _ = host.scan(129)

  is_cloned = each(true, false)
  if is_cloned { _ = host.clone_guest(bo, :allowed) }
  host.remove_guest(bo)
  (work, merged) = if is_cloned { (203, 1) } else { (139, 0) }
  expect host.scan() == Step { work, pages: 72, merged, finished_pass: true }
  expect host.is_merged(cy, 0) == is_cloned
}

test "a guest that allows sharing before the pass reaches it is visited in that pass" {
  var host = Host.new()
  _ = host.add_guest(200, :allowed, :empty)
  bo = host.add_guest(2, :refused)
  _ = host.scan(129)
  host.set_sharing(bo, :allowed)
  expect host.scan() == Step { work: 203, pages: 73, changing: 2, finished_pass: true }
  expect host.scan() == Step { work: 396, pages: 202, merged: 1, finished_pass: true }
}

test "a pass leaves a guest that refuses sharing partway through its pages" {
  var host = Host.new()
  ann = host.add_guest(200, :allowed, :empty)
  _ = host.add_guest(2, :allowed)
  _ = host.scan(129)
  host.set_sharing(ann, :refused)
  expect host.scan() == Step { work: 132, pages: 2, changing: 2, finished_pass: true }
}

test "a pass pays for each removed guest's slot, and a new guest takes one of those" {
  var host = Host.new()
  guests = List.filled_by(3, _ => host.add_guest(5, :allowed))
  for guest in guests { host.remove_guest(guest) }
  expect host.scan() == Step { work: 3, finished_pass: true }
  _ = host.add_guest(0, :allowed)
  expect host.scan() == Step { work: 3, finished_pass: true }
}

const guest_count = 6

type Who = Int where 0 <= it < guest_count
type FewPages = Int where 0 <= it <= 3

type Event =
  | add(FewPages, Sharing, Backing)
  | clone(Who, Sharing)
  | remove(Who)
  | write_to_newcomer(u8)
  | remove_newcomer
  | scan

// Each page has one twin, and all have one checksum, so that searches pause.
fn add_first_guests(edit host: Host) -> List<GuestId> {
  var guests = List<GuestId>()
  for who in 0..guest_count {
    guest = host.add_guest(2, :allowed)
    for number in 0..2 {
      host.write(guest, number * page_size, colliding_page(u64((2 * who + number) % guest_count)))
    }

    guests.push(guest)
  }

  guests
}

test "a pass takes the same steps, whatever guests start during it" (events: List<Event>) {
  var quiet = Host.new(), busy = Host.new(), newcomers = List<GuestId>()
  guests = add_first_guests(edit quiet)
  expect add_first_guests(edit busy) == guests
  earlier_passes = each(0, 1)
  run_passes(edit quiet, earlier_passes)
  run_passes(edit busy, earlier_passes)
  expect not take_same_step(edit quiet, edit busy)

  // Even guests are cloned and odd ones removed. A clone that outlived its source would keep a copy
  // in the tree, and so change what a search finds.
  for event in events {
    match event {
      :add(size, sharing, backing) => newcomers.push(busy.add_guest(size, sharing, backing))
      :clone(who, sharing) => newcomers.push(busy.clone_guest(guests[who / 2 * 2], sharing))
      :remove(who) => {
        quiet.remove_guest(guests[who | 1]) catch :no_such_guest { continue }
        busy.remove_guest(guests[who | 1])
      }
      :write_to_newcomer(byte) => {
        guest = newcomers.last() else continue
        busy.write(guest, 0, List.filled(busy.memory_size(guest), byte))
      }
      :remove_newcomer => busy.remove_guest(newcomers.pop() else continue)
      :scan => if take_same_step(edit quiet, edit busy) { return }
    }
  }

  while not take_same_step(edit quiet, edit busy) {}
}

// Returns whether the step finished a pass.
fn take_same_step(edit quiet: Host, edit busy: Host) -> Bool {
  step = quiet.scan(min_budget)
  expect busy.scan(min_budget) == step
  step.finished_pass
}
