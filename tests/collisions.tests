// A guest can choose pages whose checksums collide, since the checksum is no secret.
import pagemerge { GuestId, Host, min_budget, page_size }
import xxh
import ./helpers { add_guest, bytes_at, colliding_page, picture, run_passes }

fn add_colliding_guest(edit host: Host, page_count: Size) -> GuestId {
  guest = host.add_guest(page_count, :allowed)
  for number in 0..page_count {
    host.write(guest, number * page_size, colliding_page(u64(number)))
  }

  guest
}

test "the colliding pages do collide" (number: u64) {
  expect xxh.xxh64(colliding_page(number)) == xxh.xxh64(colliding_page(0))
}

test "of many pages with one checksum, just the true twins merge" {
  var host = Host.new()
  ann = add_colliding_guest(edit host, 100)
  run_passes(edit host, 3)
  expect host.stats().merges == 0

  bo = add_colliding_guest(edit host, 60)
  run_passes(edit host, 2)
  expect host.stats().saved_pages() == 60
  for number in 0..60 {
    for guest in [ann, bo] {
      expect bytes_at(host, guest, number * page_size, page_size) == colliding_page(u64(number))
    }
  }
}

test "a change that keeps the checksum still delays the merge" {
  var host = Host.new()
  guest = add_colliding_guest(edit host, 2)
  run_passes(edit host, 1)
  host.write(guest, page_size, colliding_page(0))
  run_passes(edit host, 1)
  expect not host.is_merged(guest, page_size)
  run_passes(edit host, 1)
  expect host.is_merged(guest, page_size)
}

test "collisions can't break a small budget, or stop the scanner from reaching other guests" {
  var host = Host.new(), gave_up = 0
  _ = add_colliding_guest(edit host, 10)
  bystander = add_guest(edit host, "aa")
  for _ in 0..100 {
    step = host.scan(min_budget)
    expect step.work <= min_budget
    gave_up += step.gave_up
  }

  expect gave_up > 0 and picture(host, bystander) == "AA"
}

test "one guest's colliding page can't keep the twins of others from merging" {
  var host = Host.new()
  hostile = host.add_guest(1, :allowed)
  host.write(hostile, 0, colliding_page(1))
  for _ in 0..19 { _ = host.add_guest(4, :allowed) }
  run_passes(edit host, 19, min_budget)
  expect host.stats().saved_pages() == 19 * 4 - 1
}

// An AVL tree with fewer than 2^32 nodes has at most 45 levels, and each may take a comparison.
test "the default budget pays for the longest search that there can be" {
  var fewest_nodes: List<Int> = [0, 1]
  for height in 2..=46 {
    fewest_nodes.push(fewest_nodes[height - 1] + fewest_nodes[height - 2] + 1)
  }

  expect fewest_nodes[46] > pagemerge.max_pages
  expect pagemerge.default_budget >= min_budget + 44 * 64
}

fn fewest_pages(levels: Int) -> Int {
  if levels <= 0 { 0 } else { fewest_pages(levels - 1) + fewest_pages(levels - 2) + 1 }
}

// Returns the ranks of the sparsest tree with this many levels, a row at a time. Adding pages in
// that order rotates nothing, and leaves the least of them alone at the bottom.
fn ranks_of_sparsest_tree(levels: Int) -> List<Int> {
  var ranks = List<Int>(), subtrees = Deque<(Int, Int)>()
  subtrees.push_back((0, levels))
  while subtrees.pop_front() is some((low, height)) {
    if height <= 0 { continue }
    rank = low + fewest_pages(height - 1)
    ranks.push(rank)
    subtrees.push_back((low, height - 1))
    subtrees.push_back((rank + 1, height - 2))
  }

  ranks
}

test "the deepest twin costs a comparison for each level, and a step gives up with any less" {
  levels = each(2, 5, 11)
  pages = List.filled_by(fewest_pages(levels), number => colliding_page(u64(number))).sorted()
  var host = Host.new()
  late = host.add_guest(1, :refused)
  host.write(late, 0, pages[0])
  guest = host.add_guest(pages.size, :allowed)
  for number, rank in ranks_of_sparsest_tree(levels) {
    host.write(guest, number * page_size, pages[rank])
  }

  run_passes(edit host, 2)
  host.set_sharing(late, :allowed)
  run_passes(edit host, 1)

  cost = 65 + 64 * levels
  expect host.scan(cost - 1).gave_up == 1 and not host.is_merged(late, 0)
  run_passes(edit host, 2, cost - 1)
  expect host.scan(cost) == pagemerge.Step { work: cost, pages: 1, merged: 1 }
}
