// Guests and a scanner that run as separate tasks, and share one Host through a port.
import pagemerge { GuestId, Host, min_budget, page_size }
import tasks
import ./helpers { bytes_at }

type Machine { host: Host }

shared port Memory = Machine {
  start,
  start_empty,
  start_clone,
  store,
  try_fill,
  discard,
  load,
  scan,
  saved_pages,
}

fn Machine.start(edit self) -> GuestId {
  @host.add_guest(3, :allowed) catch _ { panic("no room") }
}

fn Machine.start_empty(edit self) -> GuestId {
  @host.add_guest(3, :allowed, :empty) catch e { panic("{e}") }
}

fn Machine.start_clone(edit self, source: GuestId) -> GuestId {
  @host.clone_guest(source, :allowed) catch e { panic("{e}") }
}

// Returns false if there isn't the memory to fill all of the guest's pages.
fn Machine.try_fill(edit self, guest: GuestId, byte: u8) -> Bool {
  @host.write(guest, 0, List.filled(3 * page_size, byte)) catch e {
    if e is :out_of_memory { return false }
    panic("{e}")
  }

  stats = @host.stats()
  expect stats.limit is some(limit) and stats.resident_pages <= limit
  true
}

fn Machine.discard(edit self, guest: GuestId) {
  _ = @host.discard(guest, 0, 3 * page_size) catch e { panic("{e}") }
}

fn Machine.store(edit self, guest: GuestId, number: Int, byte: u8) {
  @host.write(guest, number * page_size, [byte]) catch e { panic("{e}") }
}

fn Machine.load(self, guest: GuestId, number: Int) -> u8 {
  bytes_at(@host, guest, number * page_size, 1)[0] catch e { panic("{e}") }
}

fn Machine.scan(edit self) { _ = @host.scan(4 * min_budget) }

fn Machine.saved_pages(self) -> Int { @host.stats().saved_pages() }

// Every guest writes the same values at its own pace, so pages keep merging and separating.
fn run_guest(pace: Duration) {
  guest = Memory.start()
  var expected = [u8(0); 3]
  for round in 0..12 {
    expected[round % 3] = u8(round / 3 + 1)
    Memory.store(guest, round % 3, expected[round % 3])
    _ = tasks.sleep(pace)
    for number in 0..3 { expect Memory.load(guest, number) == expected[number] }
  }
}

fn run_scanner() {
  for _ in 0..600 {
    Memory.scan()
    _ = tasks.sleep(1ms)
  }
}

test "guests read their own bytes while a scanner runs beside them"
    with Memory = Machine { host: Host.new() } {
  _ = tasks.all(
    () => run_scanner(),
    () => tasks.map([3ms, 7ms, 11ms, 20ms], pace => run_guest(pace)),
  )

  // All twelve pages ended up the same.
  expect Memory.saved_pages() == 11
}

// Counts up in each page of a new clone, and now and then carries on in a clone of that. The guests
// that it leaves behind must stay as they were.
fn run_clones(image: GuestId, pace: Duration) {
  var guest = Memory.start_clone(image), expected = [u8(7); 3]
  var left_behind: List<(GuestId, [u8; 3])> = [(image, expected)]
  for round in 0..12 {
    expected[round % 3] += 1
    Memory.store(guest, round % 3, expected[round % 3])
    _ = tasks.sleep(pace)
    if round % 4 == 3 {
      left_behind.push((guest, expected))
      guest = Memory.start_clone(guest)
    }

    for number in 0..3 {
      expect Memory.load(guest, number) == expected[number]
      for (other, bytes) in left_behind { expect Memory.load(other, number) == bytes[number] }
    }
  }
}

test "clones of one image read their own bytes while they write and a scanner runs"
    with Memory = Machine { host: Host.new() } {
  image = Memory.start()
  for number in 0..3 { Memory.store(image, number, 7) }
  _ = tasks.all(
    () => run_scanner(),
    () => tasks.map([3ms, 7ms, 11ms, 20ms], pace => run_clones(image, pace)),
  )

  // The 17 guests' pages ended up with the five values from 7 to 11.
  expect Memory.saved_pages() == 17 * 3 - 5
}

// Waits for room, uses it for a while and gives it back. Returns how often it was refused.
fn borrow_memory(byte: u8) -> Int {
  guest = Memory.start_empty()
  var refusals = 0
  while not Memory.try_fill(guest, byte) {
    for number in 0..3 { expect Memory.load(guest, number) == 0 }
    refusals += 1
    _ = tasks.sleep(1ms)
  }

  _ = tasks.sleep(20ms)
  for number in 0..3 { expect Memory.load(guest, number) == byte }
  Memory.discard(guest)
  for number in 0..3 { expect Memory.load(guest, number) == 0 }
  refusals
}

fn small_machine() -> Machine {
  var host = Host.new()
  host.set_limit(4) catch e { panic("{e}") }
  Machine { host }
}

test "guests that don't all fit get their turns, as others merge and discard"
    with Memory = small_machine() {
  (_, refusals) = tasks.all(
    () => run_scanner(),
    () => tasks.map([u8(1), 1, 2, 2, 3], byte => borrow_memory(byte)),
  )

  // Only the first found room at once.
  expect refusals.count(count => count == 0) == 1
}
