import pagemerge { Host, Stats, Step, min_budget, page_size }
import ./helpers { add_lettered_guest, picture, run_passes, set_letter, settle }

test "refusing separates a guest's pages at once, and keeps them apart" {
  var host = Host.new()
  ann = add_lettered_guest(edit host, "aabc")
  bo = add_lettered_guest(edit host, "bbc")
  run_passes(edit host, 2)
  host.set_sharing(ann, :refused)
  run_passes(edit host, each(0, 5))
  expect picture(host, ann) == "aabc" and picture(host, bo) == "BBc"
  expect host.stats()
    == Stats { guest_pages: 7, resident_pages: 6, merges: 4, merges_undone: 0, merges_dropped: 3 }
}

test "a page that was waiting for a twin is withdrawn too" {
  var host = Host.new()
  ann = add_lettered_guest(edit host, "a")
  bo = add_lettered_guest(edit host, "a")
  run_passes(edit host, 1)
  expect host.scan(min_budget).pages == 1
  host.set_sharing(ann, :refused)
  run_passes(edit host, 3)
  expect picture(host, ann) == "a" and picture(host, bo) == "a"
}

test "a write while sharing was refused is remembered once it's allowed" {
  var host = Host.new()
  guest = add_lettered_guest(edit host, "ab")
  run_passes(edit host, 1)
  host.set_sharing(guest, :refused)
  set_letter(edit host, guest, 1, 'a')
  host.set_sharing(guest, :allowed)
  run_passes(edit host, 1)
  expect picture(host, guest) == "aa"
  run_passes(edit host, 2)
  expect picture(host, guest) == "AA"
}

test "pages that a refusal separated are seen as changed before they merge again" {
  var host = Host.new()
  ann = host.add_guest(2, :allowed)
  settle(edit host)
  host.set_sharing(ann, :refused)
  host.set_sharing(ann, :allowed)
  expect host.scan() == Step { work: 131, pages: 2, changing: 2, finished_pass: true }
  expect not host.is_merged(ann, 0) and not host.is_merged(ann, page_size)
  expect host.scan() == Step { work: 195, pages: 2, merged: 1, finished_pass: true }
  expect host.stats()
    == Stats { guest_pages: 2, resident_pages: 1, merges: 2, merges_undone: 0, merges_dropped: 1 }
}

test "a removed guest's sharing can't be set" {
  var host = Host.new()
  gone = add_lettered_guest(edit host, "a")
  host.remove_guest(gone)
  expect host.set_sharing(gone, each(:allowed, :refused)) fails :no_such_guest
}
