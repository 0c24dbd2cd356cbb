// The read-only copies of pages that have stopped changing, in a tree ordered by content.
//
// Nothing here lends out a copy for editing. A page that wants to change has to `leave` with bytes
// of its own.

import ./tree { NodeId, Side, Spot, Tree }

pub const page_size = 4096

pub type PageBytes = Box<[u8; page_size]>

pub type CopyId = NodeId

// A slot has bytes just while it has users.
type Slot { bytes: PageBytes? = none, users: u32 = 0 }

// A copy's id numbers both its slot and its node. The first `count` items of `ids` mean nothing,
// and the rest are the vacant slots.
pub type Copies {
  slots: List<Slot> = [],
  tree: Tree = Tree.new(),
  ids: List<CopyId> = [],
  pub readonly count: Size = 0,
}

pub type Outcome = twin(CopyId) | no_twin(Spot) | unfinished

pub data Search { outcome: Outcome, comparisons: Size }

pub fn Copies.new() -> Copies { Copies {} }

// Makes room for `size` copies, so that `add` never has to allocate.
pub fn Copies.grow_to(edit self, size: u32) {
  for id in @slots.size..size {
    @slots.push(Slot {})
    @ids.push(u32(id))
  }

  @tree.grow_to(size)
}

pub fn Copies.bytes(self, id: CopyId) -> [u8] {
  some(bytes) = @slots[id].bytes else panic("a page points only at a copy that exists")
  bytes.value
}

pub fn Copies.users(self, id: CopyId) -> Size { @slots[id].users }

pub fn Copies.checksum(self, id: CopyId) -> u64 { @tree.checksum(id) }

// Looks for a copy of `bytes`, and gives up if that takes more than `max_comparisons` comparisons
// of whole pages. It only takes more than one if different pages have the same checksum.
pub fn Copies.search(self, bytes: [u8], checksum: u64, max_comparisons: Int) -> Search {
  require bytes.size == page_size

  var spot = @tree.seek(Spot.top(), checksum), comparisons = 0
  while @tree.node_at(spot) is some(id) {
    if comparisons >= max_comparisons { return Search { outcome: :unfinished, comparisons } }
    comparisons += 1
    side = side_of(bytes, @bytes(id)) else return Search { outcome: :twin(id), comparisons }
    spot = @tree.seek(Spot.below(id, side), checksum)
  }

  Search { outcome: :no_twin(spot), comparisons }
}

// Returns the side of `other` that `bytes` belongs on, or none if all of their bytes are equal.
fn side_of(bytes: [u8], other: [u8]) -> Side? {
  require bytes.size == other.size

  at = bytes.common_prefix(other).size
  if at == bytes.size { none } else if bytes[at] < other[at] { :left } else { :right }
}

// Returns the id that `add` will use next.
pub fn Copies.next_id(self) -> CopyId { @ids[@count] }

// Makes `bytes` a copy with one user, at the spot where a search has just failed to find them.
pub fn Copies.add(edit self, spot: Spot, take bytes: PageBytes, checksum: u64) {
  id = @next_id()
  @count += 1
  @slots[id] = Slot { bytes, users: 1 }
  @tree.insert(spot, id, checksum)
}

pub fn Copies.join(edit self, id: CopyId) { @slots[id].users += 1 }

// Takes one user off a copy. The last user gets the copy's memory, and the copy is gone.
pub fn Copies.release(edit self, id: CopyId) -> PageBytes? {
  @slots[id].users -= 1
  if @slots[id].users > 0 { return none }

  @tree.remove(id)
  @count -= 1
  @ids[@count] = id
  @slots[id].bytes.take()
}

// Takes one user off a copy, and gives it bytes of its own. They're copied only if others remain.
pub fn Copies.leave(edit self, id: CopyId) -> PageBytes {
  if @release(id) is some(bytes) { return bytes }
  @slots[id].bytes else panic("a copy that has users has bytes")
}
