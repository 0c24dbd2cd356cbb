// A page that differs from the others only in its last byte.
fn ending_in(last: u8) -> PageBytes {
  var bytes = Box.of([u8(7); page_size])
  bytes.value[page_size - 1] = last
  bytes
}

fn Copies.add_new(edit self, last: u8, checksum: u64) -> CopyId {
  :no_twin(spot) = @search(ending_in(last).value, checksum, 99).outcome else panic("it's there")
  id = @next_id()
  @add(spot, ending_in(last), checksum)
  id
}

test "pages with one checksum are told apart by their bytes" {
  var copies = copies_with_room(15)
  ids = List.filled_by(15, last => copies.add_new(u8(last), 42))
  for last, id in ids {
    search = copies.search(ending_in(u8(last)).value, 42, 99)
    expect search.outcome is :twin(found) and found == id and search.comparisons <= 4
  }

  expect copies.search(ending_in(15).value, 42, 99).outcome is :no_twin(_)
}

test "a search stops at its limit, and can carry on from there" {
  var copies = copies_with_room(15)
  for last in 0..15 { _ = copies.add_new(u8(last), 42) }
  search = copies.search(ending_in(0).value, 42, 3)
  expect search.comparisons == 3
  expect search.outcome is :unfinished(spot)
    and copies.search(ending_in(0).value, 42, 1, spot).outcome is :twin(_)
}

test "a search reads no page that has another checksum" {
  var copies = copies_with_room(15)
  for last in 0..15 { _ = copies.add_new(u8(last), u64(last)) }
  expect copies.search(ending_in(0).value, 0, 99).comparisons == 1
  expect copies.search(ending_in(15).value, 15, 0).outcome is :no_twin(_)
}

test "a copy lasts until its last user leaves, and then its slot is used again" {
  var copies = copies_with_room(1)
  id = copies.add_new(1, 42)
  copies.join(id)
  var own = copies.leave(id)
  own.value.fill(0)
  expect copies.bytes(id) == ending_in(1).value and copies.users(id) == 1

  expect copies.leave(id) == ending_in(1) and copies.count == 0
  expect copies.search(ending_in(1).value, 42, 99).outcome is :no_twin(_)
  expect copies.add_new(2, 43) == id
}
