// The read-only copies of pages that have stopped changing, in a tree ordered by content.
//
// Nothing here lends out a copy for editing. A page that wants to change has to `leave` with bytes
// of its own.

part proofs/copies

import ./tree { NodeId, Side, Spot, Tree }

pub const page_size = 4096

pub type PageBytes = Box<[u8; page_size]>

pub type CopyId = NodeId

type Slot { bytes: PageBytes? = none, users: u32 = 0 }

// A copy's id numbers both its slot and its node. The first `count` items of `ids` mean nothing,
// and the rest are the vacant slots.
pub type Copies {
  slots: List<Slot> = [],
  tree: Tree = Tree.new(),
  ids: List<CopyId> = [],
  pub readonly count: Size = 0,
}
  // A slot holds memory just while it has users, and `count` is the number that do.
  claim every slot in @slots { (slot.bytes is none) == (slot.users == 0) }
  claim @count == @slots.count(slot => slot.bytes is not none)
  claim @count <= @slots.sum(slot => Int(slot.users))
  // No slot that's in use can be handed out again.
  claim @ids.size == @slots.size
  claim every at in @count..@ids.size { @ids[at] < @slots.size and @slots[@ids[at]].users == 0 }
  claim every j in @count..@ids.size {
    every i in @count..j { @ids[i] != @ids[j] }
  }
  // The tree holds just the copies that exist.
  claim @tree.is_valid() and @tree.room() == @slots.size and @tree.size() == @count
  claim every id: CopyId { @tree.has(id) == (id < @slots.size and @slots[id].users > 0) }
  // They're in order of checksum and then of bytes, and no two have the same of both.
  claim every a: CopyId {
    every b: CopyId {
      if a != b and @tree.has(a) and @tree.has(b) and @tree.rank(a) <= @tree.rank(b) {
        key_of(@tree, @slots, a).is_before(key_of(@tree, @slots, b))
      }
    }
  }

pub type Outcome = twin(CopyId) | no_twin(Spot) | unfinished(Spot)

pub data Search { outcome: Outcome, comparisons: Size }

pub fn Copies.new() -> Copies {
  claim result.count == 0 and every id: CopyId { result.user_count(id) == 0 }

  Copies {}
}

// Makes room for `size` copies, so that `add` never has to allocate.
pub fn Copies.grow_to(edit self, size: u32) {
  claim @count == old @count and every id: CopyId { @keeps_copy(old self, id) }
  claim @total_users() == (old self).total_users() and @room() == max(size, (old self).room())
  claim @keeps_spots(old self)
  claim never panics

  for id in @slots.size..size {
    @slots.push(Slot {})
    @ids.push(u32(id))
  }

  @tree.grow_to(size)
}

pub fn Copies.bytes(self, id: CopyId) -> [u8] {
  proved require @user_count(id) > 0
  claim result == @contents(id) and @user_count(id) > 0 and result.size == page_size
  claim never panics

  some(bytes) = @slots[id].bytes else panic("a page points only at a copy that exists")
  bytes.value
}

pub fn Copies.users(self, id: CopyId) -> Size {
  claim result == @user_count(id)

  @slots[id].users
}

pub fn Copies.checksum(self, id: CopyId) -> u64 { @tree.checksum(id) }

// Looks for a copy of `bytes`, with at most `max_comparisons` comparisons of whole pages. It only
// needs more than one if different pages have the same checksum. If it runs out of them, it returns
// the `start` from which to carry on.
pub fn Copies.search(
  self,
  bytes: [u8],
  checksum: u64,
  max_comparisons: Int,
  start: Spot = Spot.top(),
) -> Search {
  require bytes.size == page_size, max_comparisons >= 0
  proved require @can_search_from(start, bytes, checksum)
  claim if result.outcome is :twin(id) { @contents(id) == bytes and @user_count(id) > 0 }
  claim if result.outcome is :no_twin(spot) { @is_place_for(spot, bytes, checksum) }
  claim result.comparisons <= min(max_comparisons, tree.max_height)
  claim if result.outcome is :unfinished(spot) {
    result.comparisons == max_comparisons < tree.max_height
      and @can_search_from(spot, bytes, checksum)
      and @levels_at(spot) + result.comparisons <= @levels_at(start) <= tree.max_height
  }

  // It never misses a twin.
  claim every id: CopyId {
    if @user_count(id) > 0 and @contents(id) == bytes and @checksum_of(id) == checksum {
      result.outcome is not :no_twin(_)
    }
  }

  claim never panics
  claim terminates

  // It makes one walk, which carries on after each comparison.
  claim side_of.calls.size == result.comparisons
  claim Spot.top.calls.size == 0 and Tree.seek.calls.size <= result.comparisons + 1

  var spot = @tree.seek(start, checksum), comparisons = 0
  while @tree.node_at(spot) is some(id) {
    invariant @leads_to(spot, SortKey { checksum, bytes })
    invariant comparisons + @levels_at(spot) <= @levels_at(start) <= tree.max_height
    invariant side_of.calls.size == comparisons
    invariant Spot.top.calls.size == 0 and Tree.seek.calls.size == comparisons + 1
    decreases tree.max_height - comparisons

    if comparisons >= max_comparisons { return Search { outcome: :unfinished(spot), comparisons } }
    comparisons += 1
    side = side_of(bytes, @bytes(id)) else return Search { outcome: :twin(id), comparisons }
    proof comparison_narrows(self, spot, id, side, SortKey { checksum, bytes })
    spot = @tree.seek(Spot.below(id, side), checksum)
  }

  Search { outcome: :no_twin(spot), comparisons }
}

// Returns the side of `other` that `bytes` belongs on, or none if all of their bytes are equal.
fn side_of(bytes: [u8], other: [u8]) -> Side? {
  require bytes.size == other.size
  claim (result is none) == (bytes == other)
  claim (result is some(:left)) == bytes.less(other)

  at = bytes.common_prefix(other).size
  if at == bytes.size { none } else if bytes[at] < other[at] { :left } else { :right }
}

// Returns the id that `add` will use next.
pub fn Copies.next_id(self) -> CopyId { @ids[@count] }

// Makes `bytes` a copy with one user, at the spot where a search has just failed to find them.
pub fn Copies.add(edit self, spot: Spot, take bytes: PageBytes, checksum: u64) {
  proved require @is_place_for(spot, bytes.value, checksum)
  proved require @total_users() < @room()
  spec added = (old self).next_id()

  claim (old self).user_count(added) == 0 and @user_count(added) == 1
  claim @contents(added) == (old bytes).value and @count == old @count + 1
  claim @checksum_of(added) == checksum
  claim every other: CopyId { other == added or @keeps_copy(old self, other) }
  claim @total_users() == (old self).total_users() + 1 and @room() == (old self).room()
  claim never panics
  claim terminates

  id = @next_id()
  @count += 1
  @slots[id] = Slot { bytes, users: 1 }
  @tree.insert(spot, id, checksum)
}

pub fn Copies.join(edit self, id: CopyId) {
  require @users(id) > 0
  proved require id < @room() and @total_users() < @room()
  claim @user_count(id) == (old self).user_count(id) + 1
  claim @contents(id) == (old self).contents(id) and @count == old @count
  claim @checksum_of(id) == (old self).checksum_of(id)
  claim every other: CopyId { other == id or @keeps_copy(old self, other) }
  claim @total_users() == (old self).total_users() + 1 and @room() == (old self).room()
  claim @keeps_spots(old self)
  claim never panics

  @slots[id].users += 1
}

// Takes one user off a copy. The last user gets the copy's memory, and the copy is gone.
pub fn Copies.release(edit self, id: CopyId) -> PageBytes? {
  proved require @user_count(id) > 0
  claim @has_lost_a_user(old self, id) and (result is none) == (@user_count(id) > 0)
  claim if result is some(bytes) { bytes.value == (old self).contents(id) }
  claim never panics
  claim terminates

  @slots[id].users -= 1
  if @slots[id].users > 0 { return none }

  @tree.remove(id)
  @count -= 1
  @ids[@count] = id
  @slots[id].bytes.take()
}

// Takes one user off a copy, and gives it bytes of its own. They're copied only if others remain.
pub fn Copies.leave(edit self, id: CopyId) -> PageBytes {
  proved require @user_count(id) > 0
  claim @has_lost_a_user(old self, id) and result.value == (old self).contents(id)
  claim never panics
  claim terminates

  if @release(id) is some(bytes) { return bytes }
  @slots[id].bytes else panic("a copy that has users has bytes")
}

// The claims are written in terms of these definitions, which are never compiled.

pub spec fn Copies.user_count(self, id: CopyId) -> Int {
  if id < @slots.size { @slots[id].users } else { 0 }
}

pub spec fn Copies.total_users(self) -> Int { @slots.sum(slot => Int(slot.users)) }

pub spec fn Copies.room(self) -> Int { @slots.size }

pub spec fn Copies.contents(self, id: CopyId) -> [u8] { contents_of(@slots, id) }

spec fn contents_of(slots: [Slot], id: CopyId) -> [u8] {
  if id < slots.size and slots[id].bytes is some(bytes) { bytes.value } else { [] }
}

pub spec fn Copies.checksum_of(self, id: CopyId) -> u64 { @tree.checksum_of(id) }

spec data SortKey { checksum: u64, bytes: List<u8> }

spec fn SortKey.is_before(self, other: SortKey) -> Bool {
  @checksum < other.checksum or (@checksum == other.checksum and @bytes.less(other.bytes))
}

spec fn key_of(tree: Tree, slots: [Slot], id: CopyId) -> SortKey {
  SortKey { checksum: tree.checksum_of(id), bytes: contents_of(slots, id) }
}

// Whether the key belongs at this spot, or somewhere below it.
spec fn Copies.leads_to(self, spot: Spot, key: SortKey) -> Bool {
  @tree.has_spot(spot) and every id: CopyId {
    if @tree.has(id) {
      (@tree.rank(id) >= @tree.low(spot) or key_of(@tree, @slots, id).is_before(key))
        and (@tree.rank(id) < @tree.high(spot) or key.is_before(key_of(@tree, @slots, id)))
    }
  }
}

pub spec fn Copies.can_search_from(self, spot: Spot, bytes: [u8], checksum: u64) -> Bool {
  @leads_to(spot, SortKey { checksum, bytes })
}

pub spec fn Copies.levels_at(self, spot: Spot) -> Int { @tree.levels_at(spot) }

// Whether the same copies are in the same places, so that a search can carry on where it stopped.
pub spec fn Copies.keeps_spots(self, before: Copies) -> Bool {
  @tree.has_shape_of(before.tree) and every id: CopyId { @contents(id) == before.contents(id) }
}

pub spec fn Copies.is_place_for(self, spot: Spot, bytes: [u8], checksum: u64) -> Bool {
  @tree.is_empty_spot(spot) and @leads_to(spot, SortKey { checksum, bytes })
}

// Whether a copy has the same users, bytes and checksum as before.
pub spec fn Copies.keeps_copy(self, before: Copies, id: CopyId) -> Bool {
  @user_count(id) == before.user_count(id)
    and @contents(id) == before.contents(id)
    and (@user_count(id) == 0 or @checksum_of(id) == before.checksum_of(id))
}

pub spec fn Copies.has_lost_a_user(self, before: Copies, id: CopyId) -> Bool {
  @user_count(id) == before.user_count(id) - 1
    and (@user_count(id) == 0 or @contents(id) == before.contents(id))
    and (@user_count(id) == 0 or @checksum_of(id) == before.checksum_of(id))
    and @total_users() == before.total_users() - 1
    and @room() == before.room()
    and @count == before.count - Int(@user_count(id) == 0)
    and (@user_count(id) == 0 or @keeps_spots(before))
    and every other: CopyId { other == id or @keeps_copy(before, other) }
}
