// A balanced (AVL) search tree of numbered nodes, ordered by checksum.
//
// The tree never sees a page. A search stops at each node with an equal checksum, and the caller
// compares the bytes and picks a side to go on from.

part proofs/tree, proofs/balance

// The caller numbers the nodes, from 0 up to the size that it gave `grow_to`.
pub type NodeId = u32

const no_node: NodeId = 0xffff_ffff

// A balanced tree with more levels would have more nodes than can be numbered.
pub const max_height = 45

pub type Side = left | right

fn Side.other(self) -> Side {
  if self is :left { :right } else { :left }
}

// A link that holds a node or could hold one. It's only good until the tree next changes.
pub type Spot { parent: NodeId, side: Side }

pub fn Spot.top() -> Spot { Spot { parent: no_node, side: :left } }

pub fn Spot.below(parent: NodeId, side: Side) -> Spot { Spot { parent, side } }

type Node {
  checksum: u64 = 0,
  children: [NodeId; 2] = [no_node; 2],
  parent: NodeId = no_node,
  height: u8 = 1,
}

// Its helpers pass it around half changed, so `is_valid` can't be a claim on the type.
pub type Tree {
  nodes: List<Node> = [],
  root: NodeId = no_node,
  layout: ProofOnly<Layout> = proof_only(Layout {}),
}

pub fn Tree.new() -> Tree {
  claim result.is_valid() and result.room() == 0 and result.size() == 0

  Tree {}
}

// Makes room for `size` nodes, so that `insert` never has to allocate.
pub fn Tree.grow_to(edit self, size: Size) {
  proved require @is_valid() and size <= no_node
  claim @is_valid() and @has_shape_of(old self) and @room() == max(size, (old self).room())

  @nodes.grow_to(size, Node {})
  @layout = proof_only(@layout.grown_to(size))
}

pub fn Tree.checksum(self, id: NodeId) -> u64 { @nodes[id].checksum }

pub fn Tree.node_at(self, spot: Spot) -> NodeId? {
  id = @link(spot)
  if id == no_node { none } else { id }
}

// Walks down from `start` to the first node with this checksum, or to the empty spot where one
// would go.
pub fn Tree.seek(self, start: Spot, checksum: u64) -> Spot {
  proved require @is_valid() and @is_sorted() and @has_spot(start)
  claim @narrows(start, result, checksum)
  claim @levels_at(result) <= @levels_at(start) <= max_height
  claim @is_empty_spot(result) or @checksum_of(@held_by(result)) == checksum
  claim never panics
  claim terminates

  proof is_short(self, no_node, @held_by(start))
  var spot = start, id = @link(start)
  while id != no_node {
    invariant @narrows(start, spot, checksum) and id == @held_by(spot)
    invariant @levels_at(spot) <= @levels_at(start)
    decreases @high(spot) - @low(spot)

    node = @nodes[id]
    if node.checksum == checksum { break }
    spot = Spot.below(id, if checksum > node.checksum { :right } else { :left })
    id = node.children[Int(spot.side)]
  }

  spot
}

// Adds a node that isn't in the tree, at the empty spot where a search for it ended.
pub fn Tree.insert(edit self, spot: Spot, id: NodeId, checksum: u64) {
  require @node_at(spot) is none
  proved require @is_valid() and @can_insert(spot, id)
  claim @is_valid() and @has_inserted(old self, spot, id, checksum)
  claim never panics
  claim terminates

  @add_leaf(spot, id, checksum)
  @rebalance_from(spot.parent)
}

fn Tree.add_leaf(edit self, spot: Spot, id: NodeId, checksum: u64) {
  proved require @is_valid() and @can_insert(spot, id)
  claim @is_linked() and @has_inserted(old self, spot, id, checksum)
  claim @is_balanced_except(spot.parent)
  claim never panics

  proof gap_has_one_spot(self, spot)
  @layout = proof_only(@layout.with_leaf(id, @low(spot)))
  @nodes[id] = Node { checksum }
  @attach(spot, id)
}

// Removes a node that's in the tree. It follows parent links, so no pages have to be compared.
pub fn Tree.remove(edit self, id: NodeId) {
  proved require @is_valid() and @has(id)
  claim @is_valid() and @has_removed(old self, id)
  claim never panics
  claim terminates

  left = @child(id, :left)
  right = @child(id, :right)
  if left == no_node or right == no_node {
    @rebalance_from(@splice_out(id))
    return
  }

  // The next node in order has no left child, so it's easy to take out and put in this one's place.
  var next = right
  while @child(next, :left) != no_node {
    invariant @has(next) and @span(next).low == @rank(id) + 1
    decreases @span(next).size()

    next = @child(next, :left)
  }

  proof ranks_differ(self, next)
  shortened = @splice_out(next)
  @substitute(id, next)
  @rebalance_from(if shortened == id { next } else { shortened })
}

// Puts a node that isn't in the tree in the place of one that is.
fn Tree.substitute(edit self, id: NodeId, next: NodeId) {
  proved require @is_linked() and @has(id) and next < @room() and not @has(next)
  claim @is_linked() and @room() == (old self).room() and @size() == (old self).size()
  claim not @has(id) and @has(next) and @rank(next) == (old self).rank(id)
  claim every stale: NodeId {
    if (old self).is_balanced_except(stale) {
      @is_balanced_except(if stale == id { next } else { stale })
    }
  }

  claim every other: NodeId {
    @checksum_of(other) == (old self).checksum_of(other)
      and (other == id or other == next or @span(other) == (old self).span(other))
  }

  claim never panics

  proof neighbors_are_linked(self, id)
  @attach(@spot_of(id), next)
  @attach(Spot.below(next, :left), @child(id, :left))
  @attach(Spot.below(next, :right), @child(id, :right))
  @nodes[next].height = @nodes[id].height
  @layout = proof_only(@layout.with_span(next, @span(id)).with_span(id, Span {}))
  prove every other: NodeId {
    if @has(other) { @is_linked_at(other) }
  } by {
    prove other == next or (old self).is_linked_at(other)
    cases other == next, other == (old self).parent(id)
  }
}

// Replaces a node that has at most one child by that child, and returns the node's parent.
fn Tree.splice_out(edit self, id: NodeId) -> NodeId {
  proved require @is_valid() and @has(id) and (@left(id) == no_node or @right(id) == no_node)
  claim @is_linked() and @has_removed(old self, id) and @is_balanced_except(result)
  claim never panics

  proof all_are_nested(self, id)
  @layout = proof_only(@layout.without(id))
  spot = @spot_of(id)
  left = @child(id, :left)
  @attach(spot, if left == no_node { @child(id, :right) } else { left })
  spot.parent
}

fn Tree.link(self, spot: Spot) -> NodeId {
  if spot.parent == no_node { @root } else { @child(spot.parent, spot.side) }
}

fn Tree.child(self, id: NodeId, side: Side) -> NodeId { @nodes[id].children[Int(side)] }

fn Tree.height(self, id: NodeId) -> u8 {
  if id == no_node { 0 } else { @nodes[id].height }
}

fn Tree.spot_of(self, id: NodeId) -> Spot {
  parent = @nodes[id].parent
  if parent == no_node { return Spot.top() }
  Spot.below(parent, if @child(parent, :right) == id { :right } else { :left })
}

// Points a spot at a subtree, which may be empty.
fn Tree.attach(edit self, spot: Spot, id: NodeId) {
  proved require @fits(spot.parent) and @fits(id)
  claim @room() == (old self).room() and @layout == old @layout
  claim @root == if spot.parent == no_node { id } else { old @root }
  claim every other: NodeId { @has_attached(old self, spot, id, other) }
  claim never panics

  if spot.parent == no_node {
    @root = id
  } else {
    @nodes[spot.parent].children[Int(spot.side)] = id
  }

  if id != no_node { @nodes[id].parent = spot.parent }
}

// Restores the balance above a change. It stops at the first subtree whose height stays the same.
fn Tree.rebalance_from(edit self, start: NodeId) {
  proved require @is_linked() and @is_balanced_except(start)
  claim @is_valid() and @has_order_of(old self) and @room() == (old self).room()
  claim never panics
  claim terminates

  var id = start
  while id != no_node {
    // One node at most is out of balance, and each turn hands that on to its parent.
    invariant @is_linked() and @is_balanced_except(id)
    decreases if id == no_node { 0 } else { @size() + 1 - @span(id).size() }

    height_before = @nodes[id].height
    top = @balance(id)
    if @nodes[top].height == height_before { return }
    id = @nodes[top].parent
  }
}

// Balances a subtree whose sides differ in height by at most two, and returns its new top.
fn Tree.balance(edit self, id: NodeId) -> NodeId {
  proved require @is_linked() and @has(id) and @is_balanced_except(id)
  claim @is_linked() and @has_order_of(old self) and @room() == (old self).room()
  claim @has(result) and @span(result).size() == (old self).span(id).size()
  claim @is_balanced_except(
    if @levels(result) == (old self).levels(id) { no_node } else { @parent(result) }
  )
  claim never panics

  proof neighbors_are_linked(self, id)
  proof sides_are_short(self, id, id)
  lean = Int(@height(@child(id, :right))) - Int(@height(@child(id, :left)))
  if -1 <= lean <= 1 {
    @update_height(id)
    return id
  }

  tall: Side = if lean > 0 { :right } else { :left }
  child = @child(id, tall)
  proof neighbors_are_linked(self, child)
  proof sides_are_short(self, id, child)
  if @height(@child(child, tall.other())) > @height(@child(child, tall)) {
    proof sides_are_short(self, id, @child_of(child, tall.other()))
    _ = @rotate(child, tall.other())
  }

  spec middle = self
  top = @rotate(id, tall)
  proof {
    if (old self).leans_inward(child, tall) {
      two_rotations_balance(old self, middle, self, id, tall)
    } else {
      one_rotation_balances(old self, self, id, tall)
    }

    only_parent_is_stale(old self, self, id, top)
  }

  top
}

// Lifts the node's child on `side` into the node's place, and returns that child.
fn Tree.rotate(edit self, id: NodeId, side: Side) -> NodeId {
  proved require @is_linked() and @has(id) and @child_of(id, side) != no_node
  proved require @can_count_levels(id) and @can_count_levels(@child_of(id, side))
  claim @is_linked() and @has_order_of(old self) and @room() == (old self).room()
  claim result == (old self).child_of(id, side) and @has_rotated(old self, id, side)
  claim @has_recounted(old self, id, result)
  claim never panics

  lifted = @child(id, side)
  proof neighbors_are_linked(self, id)
  proof neighbors_are_linked(self, lifted)
  @layout = proof_only(@layout.rotated(id, lifted))
  @attach(@spot_of(id), lifted)
  @attach(Spot.below(id, side), @child(lifted, side.other()))
  @attach(Spot.below(lifted, side.other()), id)
  prove @child_of(lifted, side) == (old self).child_of(lifted, side)
    and @child_of(lifted, side.other()) == id
  prove @fits(@left(lifted)) and @fits(@right(lifted))
  prove @fits(@left(id)) and @fits(@right(id)) and @can_count_levels(id)
  @update_height(id)
  @update_height(lifted)
  proof rotation_keeps_links(old self, self, id, side)
  lifted
}

fn Tree.update_height(edit self, id: NodeId) {
  proved require id < @room() and @levels_needed(id) <= u8.max_value()
  proved require @fits(@left(id)) and @fits(@right(id))
  claim @has_links_of(old self) and @node(id).height == (old self).levels_needed(id)
  claim every other: NodeId { other == id or @levels(other) == (old self).levels(other) }
  claim never panics

  @nodes[id].height = max(@height(@child(id, :left)), @height(@child(id, :right))) + 1
}

// The claims are written in terms of these definitions, which are never compiled.

pub spec fn Tree.is_valid(self) -> Bool { @is_linked() and @is_balanced_except(no_node) }

pub spec fn Tree.room(self) -> Int { @nodes.size }

pub spec fn Tree.size(self) -> Int { @layout.size }

pub spec fn Tree.has(self, id: NodeId) -> Bool { @span(id).is_used }

// The number of nodes to the left of this one.
pub spec fn Tree.rank(self, id: NodeId) -> Int { @span(id).rank }

pub spec fn Tree.checksum_of(self, id: NodeId) -> u64 { @node(id).checksum }

// It's up to the caller to keep this true, by where it inserts.
pub spec fn Tree.is_sorted(self) -> Bool {
  every a: NodeId {
    every b: NodeId {
      if @has(a) and @has(b) and @rank(a) <= @rank(b) { @checksum_of(a) <= @checksum_of(b) }
    }
  }
}

pub spec fn Tree.has_spot(self, spot: Spot) -> Bool { @has_or_none(spot.parent) }

// The nodes at a spot and below it are those whose ranks are in `low(spot)..high(spot)`.
pub spec fn Tree.low(self, spot: Spot) -> Int {
  if spot.parent == no_node { return 0 }
  if spot.side is :left { @span(spot.parent).low } else { @rank(spot.parent) + 1 }
}

pub spec fn Tree.high(self, spot: Spot) -> Int {
  if spot.parent == no_node { return @size() }
  if spot.side is :left { @rank(spot.parent) } else { @span(spot.parent).high }
}

// Whether `spot` is at or below `start`, and leaves out only smaller checksums on its left and
// larger ones on its right.
pub spec fn Tree.narrows(self, start: Spot, spot: Spot, checksum: u64) -> Bool {
  @has_spot(spot)
    and @low(start) <= @low(spot)
    and @high(spot) <= @high(start)
    and every id: NodeId {
      if @has(id) and @low(start) <= @rank(id) < @high(start) {
        (@rank(id) >= @low(spot) or @checksum_of(id) < checksum)
          and (@rank(id) < @high(spot) or @checksum_of(id) > checksum)
      }
    }
}

// The most nodes that a walk down from this spot can meet.
pub spec fn Tree.levels_at(self, spot: Spot) -> Int { @levels(@held_by(spot)) }

pub spec fn Tree.is_empty_spot(self, spot: Spot) -> Bool {
  @has_spot(spot) and @low(spot) == @high(spot)
}

pub spec fn Tree.can_insert(self, spot: Spot, id: NodeId) -> Bool {
  @is_empty_spot(spot) and id < @room() and not @has(id) and @size() < @room()
}

pub spec fn Tree.has_order_of(self, before: Tree) -> Bool {
  @size() == before.size() and every id: NodeId { @has_moved(before, id, 0) }
}

pub spec fn Tree.has_shape_of(self, before: Tree) -> Bool {
  @root == before.root and @size() == before.size() and every id: NodeId {
    @node(id) == before.node(id) and @span(id) == before.span(id)
  }
}

pub spec fn Tree.has_inserted(self, before: Tree, spot: Spot, id: NodeId, checksum: u64) -> Bool {
  @room() == before.room()
    and @size() == before.size() + 1
    and @has(id)
    and @rank(id) == before.low(spot)
    and @checksum_of(id) == checksum
    and every other: NodeId {
      other == id or @has_moved(before, other, Int(before.rank(other) >= @rank(id)))
    }
}

pub spec fn Tree.has_removed(self, before: Tree, id: NodeId) -> Bool {
  @room() == before.room()
    and @size() == before.size() - 1
    and not @has(id)
    and @checksum_of(id) == before.checksum_of(id)
    and every other: NodeId {
      other == id or @has_moved(before, other, -Int(before.rank(other) > before.rank(id)))
    }
}

// Whether a node is as it was, but for being some places further to the right.
pub spec fn Tree.has_moved(self, before: Tree, id: NodeId, places: Int) -> Bool {
  @has(id) == before.has(id)
    and if @has(id) {
      @rank(id) == before.rank(id) + places and @checksum_of(id) == before.checksum_of(id)
    }
}
