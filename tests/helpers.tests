// What the tests in this folder share. They all use the package as an importer would.
import pagemerge { Budget, GuestId, Host, Sharing, default_budget, page_size }

pub fn bytes_at(host: Host, guest: GuestId, address: Int, size: Size) -> List<u8> {
  var out = List.filled(size, u8(0xee))
  host.read(guest, address, edit out)
  out
}

pub fn all_bytes(host: Host, guest: GuestId) -> List<u8> {
  bytes_at(host, guest, 0, host.memory_size(guest))
}

// Returns 1,024 pages that all differ, for guests to start from.
pub fn numbered_image() -> List<u8> {
  var image = List.filled(1024 * page_size, u8(0))
  for number in 0..1024 { image.store_le64(number * page_size, u64(number)) }
  image
}

// Adds a guest with a page for each letter. The pages are zeros, apart from that letter at the end.
pub fn add_lettered_guest(edit host: Host, letters: Str, sharing: Sharing = :allowed) -> GuestId {
  guest = host.add_guest(letters.size, sharing)
  for number, letter in letters.bytes { set_letter(edit host, guest, number, letter) }
  guest
}

pub fn set_letter(edit host: Host, guest: GuestId, number: Int, letter: u8) {
  host.write(guest, (number + 1) * page_size - 1, [letter])
}

// Returns each page's letter, in upper case if the page is merged.
pub fn picture(host: Host, guest: GuestId) -> Text {
  var out = ""
  for start in 0..host.memory_size(guest) by page_size {
    letter = bytes_at(host, guest, start + page_size - 1, 1)[0]
    out.push_char(Char(if host.is_merged(guest, start) { letter.upper_ascii() } else { letter }))
  }

  out
}

pub fn run_passes(edit host: Host, count: Size, budget: Budget = default_budget) {
  for _ in 0..count {
    while not host.scan(budget).finished_pass {}
  }
}

// Scans for long enough that all twins merge.
pub fn settle(edit host: Host) { run_passes(edit host, 19) }

// Returns one of 2^64 different pages that all have the checksum of a page of zeros. Its fifth word
// cancels what its first word did to the first lane of XXH64.
pub fn colliding_page(number: u64) -> List<u8> {
  var bytes = List.filled(page_size, u8(0))
  bytes.store_le64(0, number)
  bytes.store_le64(32, (first_lane_after(0) -% first_lane_after(number)) *% inverse_of_prime_2)
  bytes
}

const prime_1: u64 = 0x9e37_79b1_85eb_ca87
const prime_2: u64 = 0xc2b2_ae3d_27d4_eb4f
const inverse_of_prime_2: u64 = 0x0ba7_9078_168d_4baf

fn first_lane_after(word: u64) -> u64 {
  (prime_1 +% prime_2 +% word *% prime_2).rotate_left(31) *% prime_1
}

// The fewest pages that can make a balanced tree with this many levels.
pub fn fewest_pages(levels: Int) -> Int {
  if levels <= 0 { 0 } else { fewest_pages(levels - 1) + fewest_pages(levels - 2) + 1 }
}

// Returns the ranks of the sparsest tree with this many levels, a row at a time. Adding pages in
// that order rotates nothing, and leaves the least of them alone at the bottom.
fn ranks_of_sparsest_tree(levels: Int) -> List<Int> {
  var ranks = List<Int>(), subtrees = Deque<(Int, Int)>()
  subtrees.push_back((0, levels))
  while subtrees.pop_front() is some((low, height)) {
    if height <= 0 { continue }
    rank = low + fewest_pages(height - 1)
    ranks.push(rank)
    subtrees.push_back((low, height - 1))
    subtrees.push_back((rank + 1, height - 2))
  }

  ranks
}

// Adds a guest whose colliding pages fill the sparsest tree, and a late one whose page is the twin
// of the deepest. The next step starts that page's search.
pub fn add_deepest_twin(edit host: Host, levels: Int) -> (GuestId, GuestId) {
  pages = List.filled_by(fewest_pages(levels), number => colliding_page(u64(number))).sorted()
  late = host.add_guest(1, :refused)
  host.write(late, 0, pages[0])
  guest = host.add_guest(pages.size, :allowed)
  for number, rank in ranks_of_sparsest_tree(levels) {
    host.write(guest, number * page_size, pages[rank])
  }

  run_passes(edit host, 2)
  host.set_sharing(late, :allowed)
  run_passes(edit host, 1)
  (late, guest)
}
