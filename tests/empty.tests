import pagemerge { Host, Stats, Step, max_pages, min_budget, page_size }
import ./helpers { all_bytes, run_passes, settle }

test "reading, scanning, changing permission and writing no bytes leave a page empty" {
  var host = Host.new()
  guest = host.add_guest(3, each(:allowed, :refused), :empty)
  expect all_bytes(host, guest) == List.filled(3 * page_size, u8(0))
  settle(edit host)
  host.set_sharing(guest, each(:allowed, :refused))
  host.write(guest, 5, [])
  expect host.stats() is Stats { guest_pages: 3, empty_pages: 3, resident_pages: 0, .. }
  expect host.stats().saved_bytes() == 0
}

test "an empty page costs the scanner 1, and merges only once it has been written" {
  var host = Host.new()
  guest = host.add_guest(100, :allowed, :empty)
  expect host.scan() == Step { work: 101, pages: 100, finished_pass: true }
  for number in 0..2 { host.write(guest, number * page_size, [0]) }
  expect host.stats() is Stats { resident_pages: 2, merges_undone: 0, .. }
  settle(edit host)
  expect host.stats() is Stats { resident_pages: 1, empty_pages: 98, .. }
  expect host.stats().saved_pages() == 1
}

test "a step over empty pages stops at its budget" {
  var host = Host.new()
  _ = host.add_guest(200, :allowed, :empty)
  expect host.scan(min_budget) == Step { work: 129, pages: 129 }
  expect host.scan(min_budget) == Step { work: 72, pages: 71, finished_pass: true }
}

test "an empty page isn't the twin of a page of zeros, until the second visit after a write" {
  var host = Host.new()
  _ = host.add_guest(2, :allowed)
  guest = host.add_guest(1, :allowed, :empty)
  settle(edit host)
  expect not host.is_merged(guest, 0)
  host.write(guest, 0, [0])
  run_passes(edit host, 1)
  expect not host.is_merged(guest, 0)
  run_passes(edit host, 1)
  expect host.is_merged(guest, 0)
}

test "empty pages count toward the maximum, and go with their guest" {
  var host = Host.new()
  guest = host.add_guest(2, :allowed, :empty)
  expect host.add_guest(max_pages - 1, :allowed, each(:full, :empty)) fails :too_many_pages
  host.write(guest, 0, "x")
  host.remove_guest(guest)
  expect host.stats() == Host.new().stats()
}
