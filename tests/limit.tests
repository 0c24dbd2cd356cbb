import pagemerge { Host, Stats, max_pages, page_size }
import ./helpers { add_lettered_guest, all_bytes, bytes_at, numbered_image, picture, settle }

test "a limit can be set, changed and removed, and merging makes room under it" {
  var host = Host.new()
  expect host.stats().limit is none
  host.set_limit(4)
  _ = host.add_guest(3, :allowed)
  expect host.add_guest(2, :allowed) fails :out_of_memory
  settle(edit host)
  expect host.stats().resident_pages == 1 and host.stats().saved_pages() == 2
  _ = host.add_guest(2, :allowed)
  expect host.set_limit(2) fails :out_of_memory
  expect host.stats().resident_pages == 3 and host.stats().limit == 4
  host.set_limit(3)
  host.remove_limit()
  expect host.add_guest(10, :allowed) succeeds
}

test "removing the limit changes no other total, and can be done twice" {
  var host = Host.new()
  host.set_limit(2)
  _ = add_lettered_guest(edit host, each("", "aa"))
  settle(edit host)
  expect host.add_guest(1000, :allowed) fails :out_of_memory

  before = host.stats()
  host.remove_limit()
  expect host.stats() == Stats { ..before, limit: none }
  expect host.add_guest(1000, :allowed) succeeds
  host.remove_limit()
  expect host.stats().limit is none
}

test "a write to empty pages is refused whole, unless all of them fit" {
  var host = Host.new()
  host.set_limit(2)
  guest = host.add_guest(1000, :refused, :empty)
  expect all_bytes(host, guest) == List.filled(1000 * page_size, u8(0))
  expect host.stats() is Stats { empty_pages: 1000, resident_pages: 0, .. }
  expect host.stats().saved_pages() == 0
  host.write(guest, 4095, "ab")
  expect host.stats() is Stats { empty_pages: 998, resident_pages: 2, .. }
  expect host.write(guest, 8191, "cd") fails :out_of_memory
  expect bytes_at(host, guest, 8191, 1) == [0]
  host.write(guest, 8191, "c")
  host.write(guest, each(8192, 8193), [])
  expect host.write(guest, 4_095_999, "ef") fails :out_of_range
}

test "a write to all the users of a copy needs no new page for the last of them" {
  var host = Host.new()
  guest = host.add_guest(3, :allowed)
  settle(edit host)
  ones = List.filled(12_288, u8(1))
  host.set_limit(2)
  expect host.write(guest, 0, ones) fails :out_of_memory
  for number in 0..3 { expect host.is_merged(guest, number * page_size) }
  expect host.stats() is Stats { resident_pages: 1, merges_undone: 0, .. }
  host.set_limit(3)
  host.write(guest, 0, ones)
  expect host.stats() is Stats { resident_pages: 3, merges_undone: 2, .. }
}

test "a write across its own, a merged and an empty page is refused whole, unless all fit" {
  var host = Host.new()
  ann = host.add_guest(4, :allowed, :empty)
  for address in [4096, 12_288] { host.write(ann, address, "x") }
  settle(edit host)
  host.write(ann, 0, "y")
  for number in 0..4 {
    expect host.is_merged(ann, number * page_size) == (number is 1 | 3)
  }

  expect host.stats() is Stats { resident_pages: 2, empty_pages: 1, .. }

  ones = List.filled(4098, u8(1))
  host.set_limit(3)
  expect host.write(ann, 4095, ones) fails :out_of_memory
  expect bytes_at(host, ann, 4095, 2) == [0, 'x']

  host.set_limit(4)
  host.write(ann, 4095, ones)
  expect host.stats() is Stats { resident_pages: 4, empty_pages: 0, merges_undone: 1, .. }
  for number in 0..4 { expect not host.is_merged(ann, number * page_size) }
  expect bytes_at(host, ann, 4095, 4098) == ones and bytes_at(host, ann, 12_288, 1) == ['x']
}

test "refusing sharing needs room for every page that it separates" {
  var host = Host.new()
  ann = host.add_guest(2, :allowed)
  bo = host.add_guest(2, :allowed)
  settle(edit host)
  expect host.stats().resident_pages == 1 and host.stats().saved_pages() == 3
  host.set_limit(2)
  expect host.set_sharing(ann, :refused) fails :out_of_memory
  expect host.is_merged(ann, 0) and host.is_merged(ann, page_size)
  host.set_limit(3)
  host.set_sharing(ann, :refused)
  expect host.stats() is Stats { resident_pages: 3, merges_dropped: 2, .. }
  host.write(ann, 0, List.filled(2 * page_size, u8(1)))
  expect host.write(bo, 0, "x") fails :out_of_memory
}

test "a guest whose refusal was out of memory goes on merging" {
  var host = Host.new()
  ann = add_lettered_guest(edit host, "aab")
  settle(edit host)
  _ = add_lettered_guest(edit host, "b")
  host.set_limit(3)
  expect host.set_sharing(ann, :refused) fails :out_of_memory
  settle(edit host)
  expect picture(host, ann) == "AAB"
}

test "refusing needs no room for an empty page, or for the last user of each copy" {
  var host = Host.new()
  ann = add_lettered_guest(edit host, "xababcd")
  _ = add_lettered_guest(edit host, "c")
  settle(edit host)
  expect host.discard(ann, 0, page_size) == 1
  host.set_limit(6)
  expect host.set_sharing(ann, :refused) fails :out_of_memory
  expect picture(host, ann) == "\0ABABCd"
  host.set_limit(7)
  host.set_sharing(ann, :refused)
  expect host.set_sharing(ann, each(:allowed, :refused)) succeeds
}

test "a full host goes on scanning, and a write can use the page that a merge frees" {
  var host = Host.new()
  host.set_limit(2)
  ann = host.add_guest(2, :allowed, :empty)
  bo = host.add_guest(2, :allowed, :empty)
  for guest in [ann, bo] { host.write(guest, 0, "x") }
  expect host.write(ann, 4096, "y") fails :out_of_memory
  settle(edit host)
  expect host.stats() is Stats { resident_pages: 1, empty_pages: 2, .. }
  expect host.stats().saved_pages() == 1
  for guest in [ann, bo] { expect not host.is_merged(guest, 4096) }
  host.write(ann, 4096, "y")
  expect host.stats() is Stats { resident_pages: 2, empty_pages: 1, merges_undone: 0, .. }
  expect host.discard(ann, 0, page_size) == 0
  expect bytes_at(host, bo, 0, 1) == ['x']
}

test "a limit of zero allows an empty guest, and the other failures come first" {
  var host = Host.new()
  host.set_limit(0)
  guest = host.add_guest(1, :allowed, :empty)
  expect host.add_guest(0, :allowed) succeeds
  expect host.add_guest(max_pages, :allowed) fails :too_many_pages
  expect host.add_guest(max_pages - 1, :allowed) fails :out_of_memory
  expect host.write(guest, page_size - 1, "ab") fails :out_of_range
  expect host.write(guest, 0, [0]) fails :out_of_memory
  host.remove_guest(guest)
  expect host.write(guest, 0, [0]) fails :no_such_guest
  expect host.set_sharing(guest, :refused) fails :no_such_guest
}

test "a limit can be as large as any number" {
  var host = Host.new()
  host.set_limit(Int.max_value())
  expect add_lettered_guest(edit host, "a") succeeds
}

test "twenty guests with one image run in a fortieth of their size" {
  set_time_limit(120s)
  var host = Host.new(), image = numbered_image()
  host.set_limit(2048)
  for _ in 0..20 {
    guest = host.add_guest(4096, :allowed, :empty)
    host.write(guest, 0, image)
    settle(edit host)
  }

  expect host.stats()
    is Stats { guest_pages: 81_920, empty_pages: 61_440, resident_pages: 1024, .. }
  expect host.stats().saved_pages() == 19_456
}
