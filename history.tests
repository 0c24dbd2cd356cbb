// Returns how many passes go by the page after each of these checksums is seen.
fn rests(checksums: [u64]) -> List<Int> {
  var history = History.new(), out = List<Int>()
  for checksum in checksums {
    history.note_write()
    history.note_checksum(checksum)
    out.push(history.rest)
    while history.rest > 0 { history.note_rest() }
  }

  out
}

test "a page that keeps changing rests for longer and longer, up to a limit" {
  expect rests([1, 2, 3, 4, 5, 6, 7]) == [0, 1, 2, 4, 8, 8, 8]
}

test "the same checksum twice starts the count again" {
  expect rests([1, 2, 3, 3, 4, 5]) == [0, 1, 2, 0, 0, 1]
}

test "a write during a rest is still remembered after it" {
  var history = History.new()
  history.note_checksum(1)
  history.note_checksum(2)
  history.note_write()
  history.note_rest()
  expect history.rest == 0 and history.is_written
}
