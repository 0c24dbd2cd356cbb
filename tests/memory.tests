import pagemerge { Host, PageCount, max_pages, page_size }
import ./helpers { all_bytes, bytes_at }

test "a new guest's memory is all zeros" {
  var host = Host.new()
  guest = host.add_guest(2, :allowed)
  expect host.memory_size(guest) == 2 * page_size
  expect all_bytes(host, guest) == List.filled(2 * page_size, u8(0))
}

test "a write can cross pages, and changes nothing around it" {
  var host = Host.new()
  guest = host.add_guest(4, :allowed)
  address = each(0, 1, page_size - 1, page_size)
  size = each(0, 1, 2, page_size, 2 * page_size + 1)
  bytes = List.filled_by(size, i => u8(i % 255 + 1))
  host.write(guest, address, bytes)

  var expected = List.filled(4 * page_size, u8(0))
  expected[address..address + size].copy_from(bytes)
  expect all_bytes(host, guest) == expected
  expect bytes_at(host, guest, address, size) == bytes
}

test "a range that leaves the guest's memory is refused, and nothing is written" {
  var host = Host.new()
  guest = host.add_guest(1, :allowed)
  address = each(Int.min_value(), -1, page_size - 1, page_size, Int.max_value())
  expect host.write(guest, address, [1, 2]) fails :out_of_range
  expect bytes_at(host, guest, address, 2) fails :out_of_range
  expect all_bytes(host, guest) == List.filled(page_size, u8(0))
}

test "a read that's refused leaves its buffer alone" {
  var host = Host.new(), out = [u8(7); 2]
  guest = host.add_guest(1, :allowed)
  expect host.read(guest, each(-1, page_size - 1), edit out) fails :out_of_range
  expect out == [7, 7]
}

test "even a call about no bytes needs a guest, and an address that's inside it or at its end" {
  var host = Host.new()
  ann = host.add_guest(1, :allowed)
  expect not host.is_merged(ann, 4095)
  for address in [-1, 4096] { expect host.is_merged(ann, address) fails :out_of_range }
  expect bytes_at(host, ann, 4096, 0) succeeds
  expect bytes_at(host, ann, 4097, 0) fails :out_of_range
  expect host.write(ann, 4097, []) fails :out_of_range

  host.remove_guest(ann)
  expect host.memory_size(ann) fails :no_such_guest
  expect host.is_merged(ann, -1) fails :no_such_guest
  expect bytes_at(host, ann, 0, 0) fails :no_such_guest
  expect host.write(ann, 0, []) fails :no_such_guest
}

test "a removed guest's id doesn't reach the guest that takes its place" {
  var host = Host.new()
  gone = host.add_guest(1, :allowed)
  host.write(gone, 0, "secret")
  host.remove_guest(gone)
  next = host.add_guest(1, :allowed)
  expect next != gone and bytes_at(host, next, 0, 6) == [0, 0, 0, 0, 0, 0]
  expect host.write(gone, 0, "x") fails :no_such_guest
  expect bytes_at(host, gone, 0, 1) fails :no_such_guest
  expect host.remove_guest(gone) fails :no_such_guest
}

test "a guest with more pages than can be numbered is refused" {
  var host = Host.new()
  _ = host.add_guest(1, :allowed)
  expect host.add_guest(max_pages, :allowed) fails :too_many_pages
}

test "a page count can be as large as any number, and is then too many pages" {
  var host = Host.new()
  if each(false, true) { host.set_limit(0) }
  before = host.stats()
  page_count = each(1 << 56, (1 << 56) + 1, Int.max_value())
  expect host.add_guest(page_count, :allowed, each(:full, :empty)) fails :too_many_pages
  expect host.stats() == before
  expect host.add_guest(1, :allowed, :empty) succeeds
}

expect PageCount.of(-1) is none and PageCount.of(Int.max_value()) is not none

test "each problem says what went wrong" {
  expect "{pagemerge.Problem.no_such_guest}" == "there is no such guest"
  expect "{pagemerge.Problem.out_of_range}" == "that is outside the guest's memory"
  expect "{pagemerge.Problem.too_many_pages}" == "a host can't have more than 4294967295 pages"
  expect "{pagemerge.Problem.out_of_memory}" == "out of memory"
}
