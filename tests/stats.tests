import pagemerge { Host, Stats, page_size }
import ./helpers { add_lettered_guest, run_passes, set_letter }

test "each merge saves a page" {
  var host = Host.new()
  _ = add_lettered_guest(edit host, "aab")
  _ = add_lettered_guest(edit host, "abc")
  expect host.stats().saved_bytes() == 0
  run_passes(edit host, 2)
  expect host.stats()
    == Stats { guest_pages: 6, resident_pages: 3, merges: 3, merges_undone: 0, merges_dropped: 0 }
  expect host.stats().saved_bytes() == 3 * page_size
}

test "a write undoes a merge only if the page was still merged" {
  var host = Host.new()
  guest = add_lettered_guest(edit host, "aaa")
  run_passes(edit host, 2)
  for (number, undone) in [(0, 1), (0, 1), (1, 2), (2, 2)] {
    set_letter(edit host, guest, number, 'a')
    expect host.stats().merges_undone == undone and host.stats().saved_pages() == 2 - undone
  }
}

test "one write can undo several merges" {
  var host = Host.new()
  guest = add_lettered_guest(edit host, "abab")
  run_passes(edit host, 2)
  host.write(guest, page_size - 1, [1, 2])
  expect host.stats().merges_undone == 2
}

test "a removed guest's merges are dropped, and don't count as undone" {
  var host = Host.new()
  ann = add_lettered_guest(edit host, "aabc")
  _ = add_lettered_guest(edit host, "bb")
  run_passes(edit host, 2)
  host.remove_guest(ann)
  expect host.stats()
    == Stats { guest_pages: 2, resident_pages: 1, merges: 3, merges_undone: 0, merges_dropped: 2 }
}
