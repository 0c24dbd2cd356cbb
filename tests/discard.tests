import pagemerge { Host, Stats, page_size }
import ./helpers { add_lettered_guest, bytes_at, picture, run_passes, settle }

test "a discard empties whole pages, and returns just those of memory that it freed" {
  var host = Host.new()
  guest = host.add_guest(4, :allowed)
  host.write(guest, 0, List.filled(3 * page_size, u8(1)))
  host.write(guest, 3 * page_size, List.filled(page_size, u8(2)))
  settle(edit host)
  expect host.stats().resident_pages == 2 and host.stats().saved_pages() == 2

  expect host.discard(guest, 1, 16_384) fails :out_of_range
  expect host.discard(guest, 1, 16_383) == 1
  expect host.stats()
    is Stats { resident_pages: 1, empty_pages: 3, merges_dropped: 2, merges_undone: 0, .. }
  expect host.stats().saved_pages() == 0 and not host.is_merged(guest, 0)
  expect bytes_at(host, guest, 0, page_size).all(byte => byte == 1)
  expect bytes_at(host, guest, page_size, 3 * page_size).all(byte => byte == 0)
  expect host.discard(guest, 1, 16_383) == 0
}

test "pages that are partly inside a discard keep their bytes, and merge as soon" {
  var host = Host.new()
  guest = add_lettered_guest(edit host, "aa")
  (address, size) =
    each((0, 0), (5, 9), (0, page_size - 1), (1, 2 * page_size - 2), (2 * page_size, 0))
  for expected in ["aa", "AA"] {
    run_passes(edit host, 1)
    expect host.discard(guest, address, size) == 0
    expect picture(host, guest) == expected
  }
}

test "a discarded page's old bytes don't come back when it's written again" {
  var host = Host.new()
  guest = add_lettered_guest(edit host, "aa", each(:allowed, :refused))
  run_passes(edit host, each(0..3))
  _ = host.discard(guest, 0, page_size)
  host.write(guest, 0, "x")
  expect picture(host, guest) == "\0a" and host.stats().merges_undone == 0
}

test "a discard of a bad range or a missing guest is refused, and changes nothing" {
  var host = Host.new()
  guest = add_lettered_guest(edit host, "ab")
  (address, size) = each(
    (-1, page_size + 1),
    (page_size, -1),
    (0, 2 * page_size + 1),
    (2 * page_size + 1, 0),
    (0, Int.min_value()),
    (1, Int.max_value()),
    (Int.max_value(), Int.max_value()),
    (Int.min_value(), Int.min_value()),
  )
  expect host.discard(guest, address, size) fails :out_of_range
  expect picture(host, guest) == "ab"
  host.remove_guest(guest)
  expect host.discard(guest, address, size) fails :no_such_guest
}
