part of copies

// One comparison rules out a node, and all that's on its far side.
proof fn comparison_narrows(copies: Copies, spot: Spot, id: CopyId, side: Side, key: SortKey) {
  spec found = key_of(copies.tree, copies.slots, id)

  require copies.leads_to(spot, key), copies.tree.has(id)
  require copies.tree.low(Spot.below(id, :left)) == copies.tree.low(spot)
  require copies.tree.high(Spot.below(id, :right)) == copies.tree.high(spot)
  require if side is :left { key.is_before(found) } else { found.is_before(key) }

  claim copies.leads_to(Spot.below(id, side), key)
}

pub proof fn no_two_are_alike(copies: Copies, a: CopyId, b: CopyId) {
  require copies.user_count(a) > 0, copies.user_count(b) > 0
  require copies.contents(a) == copies.contents(b), copies.checksum_of(a) == copies.checksum_of(b)
  claim a == b
}
