// A helper for the tests of Copies, and of the pages that use them.

pub fn copies_with_room(size: u32) -> Copies {
  var copies = Copies.new()
  copies.grow_to(size)
  copies
}
