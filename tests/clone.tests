import pagemerge { GuestId, Host, Stats, page_size }
import ./helpers {
  add_lettered_guest, all_bytes, bytes_at, numbered_image, picture, run_passes, set_letter, settle,
}

fn ones_twos_and_threes() -> List<u8> {
  List.filled_by(3 * page_size, at => u8(at / page_size + 1))
}

fn add_numbered_guest(edit host: Host) -> GuestId {
  guest = host.add_guest(3, :allowed)
  host.write(guest, 0, ones_twos_and_threes())
  guest
}

test "a clone of a settled guest is merged with it at once, until it's written" {
  var host = Host.new()
  ann = add_numbered_guest(edit host)
  settle(edit host)
  expect host.stats().resident_pages == 3 and host.stats().saved_pages() == 0

  bo = host.clone_guest(ann, :allowed)
  expect host.stats() is Stats { resident_pages: 3, merges: 3, .. }
  expect host.stats().saved_pages() == 3
  for guest in [ann, bo] {
    for number in 0..3 { expect host.is_merged(guest, number * page_size) }
    expect all_bytes(host, guest) == ones_twos_and_threes()
  }

  host.write(bo, 0, "x")
  expect host.stats() is Stats { resident_pages: 4, merges_undone: 1, .. }
  expect all_bytes(host, ann) == ones_twos_and_threes()
}

test "a clone of a guest that was never scanned has new pages, which merge later" {
  var host = Host.new()
  bo = host.clone_guest(add_numbered_guest(edit host), :allowed)
  expect host.stats().resident_pages == 6 and host.stats().saved_pages() == 0
  expect all_bytes(host, bo) == ones_twos_and_threes()
  run_passes(edit host, 1)
  expect host.stats().merges == 0
  settle(edit host)
  expect host.stats().resident_pages == 3 and host.stats().saved_pages() == 3
}

test "a clone needs room just for the pages that haven't settled" {
  var host = Host.new()
  ann = host.add_guest(100, :allowed, :empty)
  host.write(ann, 0, "a")
  host.write(ann, 4096, "b")
  settle(edit host)
  host.write(ann, 8192, "c")
  expect host.stats().resident_pages == 3

  host.set_limit(3)
  before = host.stats()
  expect host.clone_guest(ann, :allowed) fails :out_of_memory
  expect host.stats() == before

  host.set_limit(4)
  bo = host.clone_guest(ann, :allowed)
  expect host.stats() is Stats { guest_pages: 200, empty_pages: 194, resident_pages: 4, .. }
  expect host.stats().saved_pages() == 2
  expect bytes_at(host, bo, 8192, 1) == ['c'] and not host.is_merged(bo, 8192)
}

test "a clone can be cloned, and outlives its source" {
  var host = Host.new()
  ann = host.add_guest(4, :allowed)
  settle(edit host)
  host.set_limit(1)
  bo = host.clone_guest(ann, :allowed)
  _ = host.clone_guest(bo, :allowed)
  expect host.stats() is Stats { resident_pages: 1, merges: 11, .. }
  expect host.stats().saved_pages() == 11

  host.remove_guest(ann)
  expect host.stats() is Stats { resident_pages: 1, merges_dropped: 4, .. }
  expect host.stats().saved_pages() == 7
  expect host.clone_guest(ann, each(:allowed, :refused)) fails :no_such_guest
}

test "a clone keeps what its source discards, and a later clone doesn't get it" {
  var host = Host.new()
  ann = add_numbered_guest(edit host)
  settle(edit host)
  bo = host.clone_guest(ann, :allowed)
  expect host.discard(ann, 0, 3 * page_size) == 0
  expect host.stats() is Stats { resident_pages: 3, empty_pages: 3, merges_dropped: 3, .. }
  expect all_bytes(host, bo) == ones_twos_and_threes()

  cy = host.clone_guest(ann, :allowed)
  expect host.stats() is Stats { resident_pages: 3, empty_pages: 6, .. }
  expect all_bytes(host, cy) == List.filled(3 * page_size, u8(0))
}

test "a guest with no pages can be cloned under a limit of zero" {
  var host = Host.new()
  host.set_limit(0)
  ann = host.add_guest(0, :allowed)
  bo = host.clone_guest(ann, :allowed)
  expect bo != ann and host.memory_size(bo) == 0 and host.memory_size(ann) == 0
}

test "twenty guests start from one image, with room for just that image" {
  set_time_limit(120s)
  var host = Host.new()
  host.set_limit(1024)
  ann = host.add_guest(4096, :allowed, :empty)
  host.write(ann, 0, numbered_image())
  settle(edit host)
  for _ in 0..19 { _ = host.clone_guest(ann, :allowed) }
  expect host.stats()
    is Stats { guest_pages: 81_920, empty_pages: 61_440, resident_pages: 1024, .. }
  expect host.stats().saved_pages() == 19_456
}

test "a clone that refuses sharing needs memory for every page that isn't empty" {
  var host = Host.new()
  ann = add_lettered_guest(edit host, "xaabc")
  settle(edit host)
  expect host.discard(ann, 0, page_size) == 1
  set_letter(edit host, ann, 4, 'd')
  host.set_limit(6)
  expect host.clone_guest(ann, :refused) fails :out_of_memory

  host.set_limit(7)
  bo = host.clone_guest(ann, :refused)
  expect picture(host, ann) == "\0AAbd" and picture(host, bo) == "\0aabd"
  settle(edit host)
  expect host.stats() is Stats { resident_pages: 7, empty_pages: 2, merges: 1, .. }
}

test "a guest that refuses sharing shares nothing with its clone, which has its own permission" {
  var host = Host.new()
  ann = add_lettered_guest(edit host, "aab")
  settle(edit host)
  host.set_sharing(ann, :refused)
  bo = host.clone_guest(ann, :allowed)
  expect picture(host, bo) == "aab" and host.stats().resident_pages == 6
  settle(edit host)
  expect picture(host, ann) == "aab" and picture(host, bo) == "AAb"
}

test "a copied page is new, however close its source is to merging" {
  var host = Host.new()
  ann = add_lettered_guest(edit host, "aa")
  run_passes(edit host, 1)
  bo = host.clone_guest(ann, :allowed)
  run_passes(edit host, 1)
  expect picture(host, ann) == "AA" and picture(host, bo) == "aa"
  run_passes(edit host, 1)
  expect picture(host, bo) == "AA"
}

test "a page that outlasts those that it was merged with is still shared with a clone" {
  var host = Host.new()
  ann = add_lettered_guest(edit host, "a")
  bo = add_lettered_guest(edit host, "a")
  settle(edit host)
  host.remove_guest(ann)
  host.set_limit(1)
  cy = host.clone_guest(bo, :allowed)
  expect picture(host, cy) == "A"
}

test "a clone in a removed guest's slot doesn't bring its id back" {
  var host = Host.new()
  gone = add_lettered_guest(edit host, "a")
  bo = add_lettered_guest(edit host, "b")
  host.remove_guest(gone)
  cy = host.clone_guest(bo, :allowed)
  expect cy != gone and picture(host, cy) == "b"
  host.set_limit(2)
  expect host.clone_guest(gone, :allowed) fails :no_such_guest
}
