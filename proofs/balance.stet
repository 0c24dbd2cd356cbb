// Why the tree stays balanced, and so can't be tall.

part of tree

spec fn Tree.levels(self, id: NodeId) -> Int {
  if id == no_node { 0 } else { @node(id).height }
}

spec fn Tree.levels_needed(self, id: NodeId) -> Int {
  max(@levels(@left(id)), @levels(@right(id))) + 1
}

// Whether a height one above this node's would still fit in a Node.
spec fn Tree.can_count_levels(self, id: NodeId) -> Bool { @levels_needed(id) < u8.max_value() }

spec fn Tree.lean(self, id: NodeId) -> Int { @levels(@right(id)) - @levels(@left(id)) }

spec fn Tree.is_balanced_at(self, id: NodeId) -> Bool {
  -1 <= @lean(id) <= 1 and @levels(id) == @levels_needed(id)
}

// What's left of a node's balance once one of its sides has grown or shrunk by a level.
spec fn Tree.is_nearly_balanced_at(self, id: NodeId) -> Bool {
  growth = @levels_needed(id) - @levels(id)
  if -1 <= @lean(id) <= 1 { -1 <= growth <= 1 } else { -2 <= @lean(id) <= 2 and 0 <= growth <= 1 }
}

// The nodes above a stale one are balanced too, going by the height that it still records.
spec fn Tree.is_balanced_except(self, stale: NodeId) -> Bool {
  (stale == no_node or (@has(stale) and @is_nearly_balanced_at(stale))) and every id: NodeId {
    if @has(id) and id != stale { @is_balanced_at(id) }
  }
}

spec fn Tree.leans_inward(self, child: NodeId, tall: Side) -> Bool {
  @levels(@child_of(child, tall.other())) > @levels(@child_of(child, tall))
}

// Whether these two nodes' heights were worked out again, and no others changed.
spec fn Tree.has_recounted(self, before: Tree, a: NodeId, b: NodeId) -> Bool {
  @levels(a) == @levels_needed(a)
    and @levels(b) == @levels_needed(b)
    and every id: NodeId { id == a or id == b or @levels(id) == before.levels(id) }
}

spec fn Tree.is_too_tall(self, id: NodeId, tall: Side) -> Bool {
  @is_linked()
    and @has(id)
    and @is_balanced_except(id)
    and @lean(id) == if tall is :right { 2 } else { -2 }
}

// Whether the subtree at `id` has become a balanced one at `top`, of about the same height.
spec fn Tree.has_rebalanced(self, before: Tree, id: NodeId, top: NodeId) -> Bool {
  above = before.parent(id)
  @has(top)
    and @parent(top) == above
    and @span(top).size() == before.span(id).size()
    and -1 <= @levels(top) - before.levels(id) <= 1
    and (every other: NodeId {
      if @has(other) and other != above { @is_balanced_at(other) }
    })
    and if above != no_node {
      @has(above)
        and @has_children_of(before, above, id, top)
        and @levels(above) == before.levels(above)
        and @levels(before.sibling(id)) == before.levels(before.sibling(id))
    }
}

spec fn Tree.sibling(self, id: NodeId) -> NodeId {
  if @left(@parent(id)) == id { @right(@parent(id)) } else { @left(@parent(id)) }
}

proof fn one_rotation_balances(before: Tree, tree: Tree, id: NodeId, tall: Side) {
  spec child = before.child_of(id, tall)

  require before.is_too_tall(id, tall), not before.leans_inward(child, tall)
  require tree.has_rotated(before, id, tall), tree.has_recounted(before, id, child)

  claim tree.has_rebalanced(before, id, child)

  neighbors_are_linked(before, id)
  neighbors_are_linked(before, child)
  rotation_is_local(before, tree, id, tall)
  prove before.is_balanced_at(child)
  prove tree.is_balanced_at(id) and tree.is_balanced_at(child)
  prove -1 <= tree.levels(child) - before.levels(id) <= 1
}

proof fn two_rotations_balance(before: Tree, middle: Tree, tree: Tree, id: NodeId, tall: Side) {
  spec child = before.child_of(id, tall)
  spec top = before.child_of(child, tall.other())

  require before.is_too_tall(id, tall), before.leans_inward(child, tall), middle.is_linked()
  require middle.has_rotated(before, child, tall.other()), middle.has_recounted(before, child, top)
  require tree.has_rotated(middle, id, tall),
    tree.has_recounted(middle, id, middle.child_of(id, tall))

  claim middle.child_of(id, tall) == top and tree.has_rebalanced(before, id, top)

  neighbors_are_linked(before, id)
  neighbors_are_linked(before, child)
  neighbors_are_linked(before, top)
  prove middle.child_of(id, tall) == top
  rotation_is_local(before, middle, child, tall.other())
  rotation_is_local(middle, tree, id, tall)
  prove before.is_balanced_at(child) and before.is_balanced_at(top)
  prove middle.is_balanced_at(child)
  prove tree.is_balanced_at(id)
  prove tree.is_balanced_at(top)
  prove -1 <= tree.levels(top) - before.levels(id) <= 1
}

proof fn rotation_is_local(before: Tree, tree: Tree, id: NodeId, side: Side) {
  spec lifted = before.child_of(id, side)

  require before.is_linked(), before.has(id), lifted != no_node
  require tree.has_rotated(before, id, side), tree.has_recounted(before, id, lifted)

  claim every other: NodeId { tree.has(other) == before.has(other) }
  claim every other: NodeId {
    if before.has(other) and other != id and other != lifted and other != before.parent(id) {
      tree.is_balanced_at(other) == before.is_balanced_at(other)
    }
  }
}

proof fn only_parent_is_stale(before: Tree, tree: Tree, id: NodeId, top: NodeId) {
  require before.is_linked(),
    before.has(id),
    before.is_balanced_except(id),
    tree.has_rebalanced(before, id, top)
  claim tree.is_balanced_except(
    if tree.levels(top) == before.levels(id) { no_node } else { tree.parent(top) }
  )
}

spec fn fewest_nodes(levels: Int) -> Int {
  claim result >= 0

  if levels <= 0 { 0 } else { fewest_nodes(levels - 1) + fewest_nodes(levels - 2) + 1 }
}

proof fn taller_needs_more(shorter: Int, taller: Int) {
  require shorter <= taller
  decreases taller - shorter
  claim fewest_nodes(shorter) <= fewest_nodes(taller)

  if shorter < taller { taller_needs_more(shorter, taller - 1) }
}

// Whether `id` is a subtree, perhaps empty, that's too small to have the stale node in it.
spec fn Tree.is_balanced_below(self, stale: NodeId, id: NodeId) -> Bool {
  @is_linked()
    and @is_balanced_except(stale)
    and @has_or_none(id)
    and (stale == no_node or id == no_node or @span(id).size() < @span(stale).size())
}

proof fn height_needs_nodes(tree: Tree, stale: NodeId, id: NodeId) {
  require tree.is_balanced_below(stale, id), tree.has(id)
  decreases tree.levels(id)
  claim fewest_nodes(tree.levels(id)) <= tree.span(id).size()

  if tree.left(id) != no_node { height_needs_nodes(tree, stale, tree.left(id)) }
  if tree.right(id) != no_node { height_needs_nodes(tree, stale, tree.right(id)) }
}

proof fn is_short(tree: Tree, stale: NodeId, id: NodeId) {
  require tree.is_balanced_below(stale, id)
  claim tree.levels(id) <= max_height

  if tree.levels(id) > max_height {
    height_needs_nodes(tree, stale, id)
    taller_needs_more(max_height + 1, tree.levels(id))

    // One more level would take more nodes than there are ids.
    prove fewest_nodes(max_height + 1) > no_node
  }
}

proof fn sides_are_short(tree: Tree, stale: NodeId, id: NodeId) {
  require tree.is_linked(), tree.is_balanced_except(stale), tree.has(id)
  require tree.span(id).size() <= tree.span(stale).size()
  claim tree.levels_needed(id) <= max_height + 1

  is_short(tree, stale, tree.left(id))
  is_short(tree, stale, tree.right(id))
}
