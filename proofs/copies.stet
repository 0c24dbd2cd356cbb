part of copies

// One comparison rules out a node, and all that's on its far side.
proof fn comparison_narrows(copies: Copies, spot: Spot, id: CopyId, side: Side, key: SortKey) {
  spec found = key_of(copies.tree, copies.slots, id)

  require copies.leads_to(spot, key), copies.tree.has(id)
  require copies.tree.low(Spot.below(id, :left)) == copies.tree.low(spot)
  require copies.tree.high(Spot.below(id, :right)) == copies.tree.high(spot)
  require if side is :left { key.is_before(found) } else { found.is_before(key) }

  claim copies.leads_to(Spot.below(id, side), key)

  tree = copies.tree
  prove every other: CopyId {
    if tree.has(other) {
      if side is :left {
        tree.rank(other) < tree.rank(id) or key.is_before(key_of(tree, copies.slots, other))
      } else {
        tree.rank(other) > tree.rank(id) or key_of(tree, copies.slots, other).is_before(key)
      }
    }
  }
}

pub proof fn no_two_are_alike(copies: Copies, a: CopyId, b: CopyId) {
  require copies.user_count(a) > 0, copies.user_count(b) > 0
  require copies.contents(a) == copies.contents(b), copies.checksum_of(a) == copies.checksum_of(b)
  claim a == b

  prove copies.tree.has(a) and copies.tree.has(b)
}
