import random

// In these tests, a node's id stands for the bytes that order nodes with equal checksums.
fn Tree.add(edit self, id: NodeId, checksum: u64) {
  var spot = @seek(Spot.top(), checksum)
  while @node_at(spot) is some(other) {
    spot = @seek(Spot.below(other, if id > other { :right } else { :left }), checksum)
  }

  @insert(spot, id, checksum)
}

// Returns the entries in order, and checks every link, height and balance on the way.
fn Tree.entries(self) -> List<(u64, NodeId)> {
  var out = List<(u64, NodeId)>()
  _ = @walk(@root, no_node, edit out)
  out
}

fn Tree.walk(self, id: NodeId, parent: NodeId, edit out: List<(u64, NodeId)>) -> Int {
  if id == no_node { return 0 }
  node = @nodes[id]
  left = @walk(node.children[0], id, edit out)
  out.push((node.checksum, id))
  right = @walk(node.children[1], id, edit out)
  expect node.parent == parent and (left - right).abs() <= 1
  expect node.height == max(left, right) + 1
  node.height
}

fn tree_with_room(size: Size) -> Tree {
  var tree = Tree.new()
  tree.grow_to(size)
  tree
}

test "it stays sorted and balanced as nodes are added" (checksums: List<u8>) {
  var tree = tree_with_room(checksums.size), model = List<(u64, NodeId)>()
  for id, checksum in checksums {
    tree.add(u32(id), checksum)
    model.push((u64(checksum), u32(id)))
    expect tree.entries() == model.sorted()
  }
}

test "rising, falling or equal checksums don't make it tall" {
  step = each(1, -1, 0)
  var tree = tree_with_room(1023)
  for id in 0..1023 { tree.add(u32(id), u64(5000 + step * id)) }
  expect tree.entries().size == 1023 and tree.height(tree.root) == 10
}

test "seek finds just the checksums that were added" {
  var tree = tree_with_room(300), ids = List.filled_by(300, id => u32(id)), rng = random.new(1)
  rng.shuffle(edit ids)
  for id in ids { tree.add(id, u64(id) * 2) }
  for id in ids {
    expect tree.node_at(tree.seek(Spot.top(), u64(id) * 2)) == id
    expect tree.node_at(tree.seek(Spot.top(), u64(id) * 2 + 1)) is none
  }
}

// Adds the node if it's missing, and otherwise removes it, in both the tree and its model.
fn toggle(edit tree: Tree, edit model: List<(u64, NodeId)>, id: NodeId, checksum: u64) {
  if model.find_where(entry => entry.1 == id) is some(at) {
    tree.remove(id)
    _ = model.remove(at)
  } else {
    tree.add(id, checksum)
    model.push((checksum, id))
  }

  expect tree.entries() == model.sorted()
}

test "it stays sorted and balanced as nodes come and go" (steps: List<(u8, u8)>) {
  var tree = tree_with_room(16), model = List<(u64, NodeId)>()
  for (id, checksum) in steps { toggle(edit tree, edit model, id % 16, checksum % 8) }
}

// A removal only rotates at several levels in a deeper tree than generated steps build.
test "it survives a long turnover of nodes, and can be emptied" {
  var tree = tree_with_room(200), model = List<(u64, NodeId)>(), rng = random.new(2)
  for _ in 0..3000 {
    toggle(edit tree, edit model, u32(rng.below(200)), u64(rng.below(150)))
  }

  while tree.node_at(Spot.top()) is some(root) { toggle(edit tree, edit model, root, 0) }
  expect model.is_empty()
}
