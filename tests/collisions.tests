// A guest can choose pages whose checksums collide, since the checksum is no secret.
import pagemerge { GuestId, Host, Step, min_budget, page_size }
import xxh
import ./helpers { add_lettered_guest, bytes_at, colliding_page, picture, run_passes }

fn add_colliding_guest(edit host: Host, page_count: Size) -> GuestId {
  guest = host.add_guest(page_count, :allowed)
  for number in 0..page_count {
    host.write(guest, number * page_size, colliding_page(u64(number)))
  }

  guest
}

test "the colliding pages do collide" (number: u64) {
  expect xxh.xxh64(colliding_page(number)) == xxh.xxh64(colliding_page(0))
}

test "of many pages with one checksum, just the true twins merge" {
  var host = Host.new()
  ann = add_colliding_guest(edit host, 100)
  run_passes(edit host, 3)
  expect host.stats().merges == 0

  bo = add_colliding_guest(edit host, 60)
  run_passes(edit host, 2)
  expect host.stats().saved_pages() == 60
  for number in 0..60 {
    for guest in [ann, bo] {
      expect bytes_at(host, guest, number * page_size, page_size) == colliding_page(u64(number))
    }
  }
}

test "a change that keeps the checksum still delays the merge" {
  var host = Host.new()
  guest = add_colliding_guest(edit host, 2)
  run_passes(edit host, 1)
  host.write(guest, page_size, colliding_page(0))
  run_passes(edit host, 1)
  expect not host.is_merged(guest, page_size)
  run_passes(edit host, 1)
  expect host.is_merged(guest, page_size)
}

test "collisions can't break a small budget, or stop the scanner from reaching other guests" {
  var host = Host.new()
  _ = add_colliding_guest(edit host, 10)
  bystander = add_lettered_guest(edit host, "aa")
  for _ in 0..100 { expect host.scan(min_budget).work <= min_budget }
  expect picture(host, bystander) == "AA"
}

test "one guest's colliding page can't keep the twins of others from merging" {
  var host = Host.new()
  hostile = host.add_guest(1, :allowed)
  host.write(hostile, 0, colliding_page(1))
  for _ in 0..19 { _ = host.add_guest(4, :allowed) }
  run_passes(edit host, 19, min_budget)
  expect host.stats().saved_pages() == 19 * 4 - 1
}

// An AVL tree with fewer than 2^32 nodes has at most 45 levels, and each may take a comparison.
test "the default budget pays for the longest search that there can be" {
  var fewest_nodes: List<Int> = [0, 1]
  for height in 2..=46 {
    fewest_nodes.push(fewest_nodes[height - 1] + fewest_nodes[height - 2] + 1)
  }

  expect fewest_nodes[46] > pagemerge.max_pages
  expect pagemerge.default_budget >= min_budget + 44 * 64
}

// Returns the steps that find a twin for each of 20 colliding pages, after a guest that held 20
// others has gone. They show the shape of the tree. The pages in `first` are discarded beforehand.
fn steps_after_removal(first: [Int]) -> List<Step> {
  var host = Host.new()
  gone = host.add_guest(20, :allowed)
  stays = host.add_guest(20, :allowed)
  for number in 0..20 {
    // The two guests' pages alternate in the tree.
    host.write(gone, number * page_size, colliding_page(u64(2 * number)))
    host.write(stays, number * page_size, colliding_page(u64(2 * number + 1)))
  }

  run_passes(edit host, 2)
  for number in first { _ = host.discard(gone, number * page_size, page_size) }
  host.remove_guest(gone)

  host.set_sharing(host.clone_guest(stays, :refused), :allowed)
  run_passes(edit host, 1)
  var steps = List<Step>()
  loop {
    step = host.scan(min_budget)
    steps.push(step)
    if step.finished_pass { return steps }
  }
}

test "a removed guest's pages leave the tree last to first, which the work of a search can show" {
  in_order = List.filled_by(20, number => number)
  expect steps_after_removal([]) == steps_after_removal(in_order.reversed())
  expect steps_after_removal([]) != steps_after_removal(in_order)
}
