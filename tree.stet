// A balanced (AVL) search tree of numbered nodes, ordered by checksum.
//
// The tree never sees a page. A search stops at each node with an equal checksum, and the caller
// compares the bytes and picks a side to go on from.

// The caller numbers the nodes, from 0 up to the size that it gave `grow_to`.
pub type NodeId = u32

const no_node: NodeId = 0xffff_ffff

pub type Side = left | right

fn Side.other(self) -> Side {
  if self is :left { :right } else { :left }
}

// A link that holds a node or could hold one. It's only good until the tree next changes.
pub type Spot { parent: NodeId, side: Side }

pub fn Spot.top() -> Spot { Spot { parent: no_node, side: :left } }

pub fn Spot.below(parent: NodeId, side: Side) -> Spot { Spot { parent, side } }

type Node {
  checksum: u64 = 0,
  children: [NodeId; 2] = [no_node; 2],
  parent: NodeId = no_node,
  height: u8 = 1,
}

pub type Tree { nodes: List<Node> = [], root: NodeId = no_node }

pub fn Tree.new() -> Tree { Tree {} }

// Makes room for `size` nodes, so that `insert` never has to allocate.
pub fn Tree.grow_to(edit self, size: Size) { @nodes.grow_to(size, Node {}) }

pub fn Tree.checksum(self, id: NodeId) -> u64 { @nodes[id].checksum }

pub fn Tree.node_at(self, spot: Spot) -> NodeId? {
  id = @link(spot)
  if id == no_node { none } else { id }
}

// Walks down from `start` to the first node with this checksum, or to the empty spot where one
// would go.
pub fn Tree.seek(self, start: Spot, checksum: u64) -> Spot {
  var spot = start, id = @link(start)
  while id != no_node {
    node = @nodes[id]
    if node.checksum == checksum { break }
    spot = Spot.below(id, if checksum > node.checksum { :right } else { :left })
    id = node.children[Int(spot.side)]
  }

  spot
}

// Adds a node that isn't in the tree, at the empty spot where a search for it ended.
pub fn Tree.insert(edit self, spot: Spot, id: NodeId, checksum: u64) {
  require @node_at(spot) is none

  @nodes[id] = Node { checksum }
  @attach(spot, id)
  @rebalance_from(spot.parent)
}

// Removes a node that's in the tree. It follows parent links, so no pages have to be compared.
pub fn Tree.remove(edit self, id: NodeId) {
  left = @child(id, :left)
  right = @child(id, :right)
  if left == no_node or right == no_node {
    @rebalance_from(@splice_out(id))
    return
  }

  // The next node in order has no left child, so it's easy to take out and put in this one's place.
  var next = right
  while @child(next, :left) != no_node { next = @child(next, :left) }
  shortened = @splice_out(next)
  @attach(@spot_of(id), next)
  @attach(Spot.below(next, :left), left)
  @attach(Spot.below(next, :right), @child(id, :right))
  @nodes[next].height = @nodes[id].height
  @rebalance_from(if shortened == id { next } else { shortened })
}

// Replaces a node that has at most one child by that child, and returns the node's parent.
fn Tree.splice_out(edit self, id: NodeId) -> NodeId {
  spot = @spot_of(id)
  left = @child(id, :left)
  @attach(spot, if left == no_node { @child(id, :right) } else { left })
  spot.parent
}

fn Tree.link(self, spot: Spot) -> NodeId {
  if spot.parent == no_node { @root } else { @child(spot.parent, spot.side) }
}

fn Tree.child(self, id: NodeId, side: Side) -> NodeId { @nodes[id].children[Int(side)] }

fn Tree.height(self, id: NodeId) -> u8 {
  if id == no_node { 0 } else { @nodes[id].height }
}

fn Tree.spot_of(self, id: NodeId) -> Spot {
  parent = @nodes[id].parent
  if parent == no_node { return Spot.top() }
  Spot.below(parent, if @child(parent, :right) == id { :right } else { :left })
}

// Points a spot at a subtree, which may be empty.
fn Tree.attach(edit self, spot: Spot, id: NodeId) {
  if spot.parent == no_node {
    @root = id
  } else {
    @nodes[spot.parent].children[Int(spot.side)] = id
  }

  if id != no_node { @nodes[id].parent = spot.parent }
}

// Restores the balance above a change. It stops at the first subtree whose height stays the same.
fn Tree.rebalance_from(edit self, start: NodeId) {
  var id = start
  while id != no_node {
    height_before = @nodes[id].height
    top = @balance(id)
    if @nodes[top].height == height_before { return }
    id = @nodes[top].parent
  }
}

// Balances a subtree whose sides differ in height by at most two, and returns its new top.
fn Tree.balance(edit self, id: NodeId) -> NodeId {
  lean = Int(@height(@child(id, :right))) - Int(@height(@child(id, :left)))
  if -1 <= lean <= 1 {
    @update_height(id)
    return id
  }

  tall: Side = if lean > 0 { :right } else { :left }
  child = @child(id, tall)
  if @height(@child(child, tall.other())) > @height(@child(child, tall)) {
    _ = @rotate(child, tall.other())
  }

  @rotate(id, tall)
}

// Lifts the node's child on `side` into the node's place, and returns that child.
fn Tree.rotate(edit self, id: NodeId, side: Side) -> NodeId {
  lifted = @child(id, side)
  @attach(@spot_of(id), lifted)
  @attach(Spot.below(id, side), @child(lifted, side.other()))
  @attach(Spot.below(lifted, side.other()), id)
  @update_height(id)
  @update_height(lifted)
  lifted
}

fn Tree.update_height(edit self, id: NodeId) {
  @nodes[id].height = max(@height(@child(id, :left)), @height(@child(id, :right))) + 1
}
