// Why the links form one tree.
//
// The proofs number the nodes from left to right, and note which ranks each subtree spans. Each
// rule is then about a node and its neighbors alone, and no definition has to follow a chain of
// links.

part of tree

// A node's rank, and the ranks `low..high` of its whole subtree.
spec data Span { is_used: Bool = false, low: Int = 0, rank: Int = 0, high: Int = 0 }

spec data Layout { spans: List<Span> = [], size: Int = 0 }

spec fn Span.size(self) -> Int { @high - @low }

spec fn Layout.span(self, id: Int) -> Span {
  if 0 <= id < @spans.size { @spans[id] } else { Span {} }
}

spec fn Layout.with_span(self, id: NodeId, span: Span) -> Layout {
  if id < @spans.size { Layout { spans: @spans.with_item_at(id, span), size: @size } } else { self }
}

spec fn Layout.grown_to(self, room: Int) -> Layout {
  Layout { spans: range_list(0, max(room, @spans.size)).map(id => @span(id)), size: @size }
}

spec fn Layout.with_leaf(self, id: NodeId, rank: Int) -> Layout {
  spans = @spans.map(span => Span {
    is_used: span.is_used,
    low: span.low + Int(span.low > rank),
    rank: span.rank + Int(span.rank >= rank),
    high: span.high + Int(span.high >= rank),
  })

  Layout { spans, size: @size + 1 }.with_span(id, Span {
    is_used: true,
    low: rank,
    rank,
    high: rank + 1,
  })
}

spec fn Layout.without(self, id: NodeId) -> Layout {
  rank = @span(id).rank
  spans = @spans.map(span => Span {
    is_used: span.is_used,
    low: span.low - Int(span.low > rank),
    rank: span.rank - Int(span.rank > rank),
    high: span.high - Int(span.high > rank),
  })

  Layout { spans, size: @size - 1 }.with_span(id, Span {})
}

spec fn Layout.rotated(self, id: NodeId, lifted: NodeId) -> Layout {
  whole = @span(id)
  rank = @span(lifted).rank
  lowered = if rank < whole.rank {
    Span { ..whole, low: rank + 1 }
  } else {
    Span { ..whole, high: rank }
  }

  @with_span(lifted, Span { ..whole, rank }).with_span(id, lowered)
}

spec fn Tree.span(self, id: NodeId) -> Span { @layout.span(id) }

spec fn Tree.node(self, id: NodeId) -> Node {
  if id < @nodes.size { @nodes[id] } else { Node {} }
}

spec fn Tree.left(self, id: NodeId) -> NodeId { @node(id).children[0] }

spec fn Tree.right(self, id: NodeId) -> NodeId { @node(id).children[1] }

spec fn Tree.parent(self, id: NodeId) -> NodeId { @node(id).parent }

spec fn Tree.child_of(self, id: NodeId, side: Side) -> NodeId {
  if side is :left { @left(id) } else { @right(id) }
}

spec fn Tree.held_by(self, spot: Spot) -> NodeId {
  if spot.parent == no_node { @root } else { @child_of(spot.parent, spot.side) }
}

spec fn Tree.fits(self, id: NodeId) -> Bool { id == no_node or id < @room() }

spec fn Tree.has_or_none(self, id: NodeId) -> Bool { id == no_node or @has(id) }

// Whether a node has the children that it had, but with `to` in the place of `from`.
spec fn Tree.has_children_of(self, before: Tree, id: NodeId, from: NodeId, to: NodeId) -> Bool {
  @left(id) == (if before.left(id) == from { to } else { before.left(id) })
    and @right(id) == (if before.right(id) == from { to } else { before.right(id) })
}

spec fn Tree.has_links_of(self, before: Tree) -> Bool {
  @room() == before.room()
    and @layout == before.layout
    and @root == before.root
    and every id: NodeId {
      @left(id) == before.left(id)
        and @right(id) == before.right(id)
        and @parent(id) == before.parent(id)
        and @checksum_of(id) == before.checksum_of(id)
    }
}

// What putting `id` at a spot does to any one node.
spec fn Tree.has_attached(self, before: Tree, spot: Spot, id: NodeId, other: NodeId) -> Bool {
  is_above = other != no_node and other == spot.parent
  @left(other) == (if is_above and spot.side is :left { id } else { before.left(other) })
    and @right(other) == (if is_above and spot.side is :right { id } else { before.right(other) })
    and @parent(other)
      == (if other != no_node and other == id { spot.parent } else { before.parent(other) })
    and @checksum_of(other) == before.checksum_of(other)
    and @node(other).height == before.node(other).height
}

spec fn Tree.has_rotated(self, before: Tree, id: NodeId, side: Side) -> Bool {
  lifted = before.child_of(id, side)
  inner = before.child_of(lifted, side.other())
  @room() == before.room()
    and @layout == before.layout.rotated(id, lifted)
    and @root == (if before.root == id { lifted } else { before.root })
    and @parent(lifted) == before.parent(id)
    and @parent(id) == lifted
    and @child_of(lifted, side) == before.child_of(lifted, side)
    and @child_of(lifted, side.other()) == id
    and @child_of(id, side) == inner
    and @child_of(id, side.other()) == before.child_of(id, side.other())
    and every other: NodeId {
      if before.has(other) and other != id and other != lifted {
        @has_children_of(before, other, id, lifted)
          and @parent(other) == if other == inner { id } else { before.parent(other) }
      }
    }
}

spec fn Tree.is_linked(self) -> Bool {
  0 <= @size() <= @room() <= no_node
    and @layout.spans.size == @room()
    and @is_subtree(@root, no_node, 0, @size())
    and every id: NodeId {
      if @has(id) { @is_linked_at(id) }
    }
}

spec fn Tree.is_linked_at(self, id: NodeId) -> Bool {
  span = @span(id)
  parent = @parent(id)
  0 <= span.low <= span.rank < span.high <= @size()
    and @is_subtree(@left(id), id, span.low, span.rank)
    and @is_subtree(@right(id), id, span.rank + 1, span.high)
    and if parent == no_node {
      @root == id
    } else {
      @has(parent) and (@left(parent) == id or @right(parent) == id)
    }
}

spec fn Tree.is_subtree(self, id: NodeId, parent: NodeId, low: Int, high: Int) -> Bool {
  if id == no_node { return low == high }
  @has(id) and @parent(id) == parent and @span(id).low == low and @span(id).high == high
}

spec fn Span.is_below(self, other: Span) -> Bool {
  (other.low <= @low and @high <= other.rank) or (other.rank < @low and @high <= other.high)
}

// Of two nodes, either one is below the other, or some third node comes between their subtrees.
spec fn Tree.are_nested(self, a: NodeId, b: NodeId) -> Bool {
  a == b
    or @span(a).is_below(@span(b))
    or @span(b).is_below(@span(a))
    or @span(a).high < @span(b).low
    or @span(b).high < @span(a).low
}

proof fn neighbors_are_linked(tree: Tree, id: NodeId) {
  require tree.is_linked(), tree.has(id)
  claim tree.is_linked_at(id)
  claim tree.parent(id) == no_node or tree.is_linked_at(tree.parent(id))
  claim tree.left(id) == no_node or tree.is_linked_at(tree.left(id))
  claim tree.right(id) == no_node or tree.is_linked_at(tree.right(id))
}

proof fn rotation_keeps_links(before: Tree, tree: Tree, id: NodeId, side: Side) {
  spec lifted = before.child_of(id, side)

  require before.is_linked(), before.has(id), lifted != no_node, tree.has_rotated(before, id, side)

  claim tree.is_linked()

  neighbors_are_linked(before, id)
  neighbors_are_linked(before, lifted)
  prove tree.is_linked_at(id) and tree.is_linked_at(lifted)
  prove every other: NodeId {
    if tree.has(other) { tree.is_linked_at(other) }
  } by {
    prove before.is_linked_at(other)
  }
}

proof fn two_are_nested(tree: Tree, a: NodeId, b: NodeId) {
  require tree.is_linked(), tree.has(a), tree.has(b)
  decreases 2 * tree.size() - tree.span(a).size() - tree.span(b).size()
  claim tree.are_nested(a, b)

  if a != tree.root { two_are_nested(tree, tree.parent(a), b) }

  if b != tree.root { two_are_nested(tree, a, tree.parent(b)) }

  if a != tree.root and b != tree.root { two_are_nested(tree, tree.parent(a), tree.parent(b)) }
}

proof fn all_are_nested(tree: Tree, id: NodeId) {
  require tree.is_linked(), tree.has(id)
  claim every other: NodeId {
    if tree.has(other) { tree.are_nested(id, other) }
  } by {
    two_are_nested(tree, id, other)
  }
}

proof fn ranks_differ(tree: Tree, id: NodeId) {
  require tree.is_linked(), tree.has(id)
  claim every other: NodeId {
    if tree.has(other) and other != id { tree.rank(other) != tree.rank(id) }
  } by {
    two_are_nested(tree, id, other)
  }
}

// Between two neighbors there's only one empty link.
proof fn gap_has_one_spot(tree: Tree, spot: Spot) {
  require tree.is_linked(), tree.is_empty_spot(spot)

  spec gap = tree.low(spot)
  claim every other: NodeId {
    if tree.has(other) and other != spot.parent {
      not (tree.left(other) == no_node and tree.rank(other) == gap)
        and not (tree.right(other) == no_node and tree.rank(other) + 1 == gap)
    }
  } by {
    if spot.parent != no_node { two_are_nested(tree, spot.parent, other) }
  }
}
