// Times each part of the package on twenty guests, and then checks every byte that they hold.
// Its argument is the number of MiB in each guest.
import pagemerge { GuestId, Host, page_size }
import random

const guest_count = 20

data WrongBytes { guest: Int, page: Int }

// Half of a guest's pages are in every guest, a quarter are its own, and a quarter are zeros. They
// differ only at their ends, so that a comparison has to read all of a page.
fn stamp(guest: Int, number: Int) -> u64 {
  match number % 4 {
    0 | 1 => u64(number + 1)
    2 => u64((guest + 1) << 32) + u64(number)
    else => 0
  }
}

fn stamp_pages(edit host: Host, guests: [GuestId], pages_each: Size) {
  for at, guest in guests {
    for number in 0..pages_each {
      host.write(guest, (number + 1) * page_size - 8, stamp(at, number).le_bytes())
    }
  }
}

fn check_pages(host: Host, guests: [GuestId], pages_each: Size) {
  var expected = [u8(0); page_size], found = [u8(0); page_size]
  for at, guest in guests {
    for number in 0..pages_each {
      expected.store_le64(page_size - 8, stamp(at, number))
      host.read(guest, number * page_size, edit found)
      if found != expected { fail WrongBytes { guest: at, page: number } }
    }
  }
}

fn report(label: Str, start: MonotonicTime, count: Size) {
  nanos = (Clock.monotonic() - start).micros() * 1000 / count
  Console.print("{label.pad_end(24)}{"{nanos}".pad_start(6)} ns each")
}

fn time_pass(edit host: Host, label: Str) {
  start = Clock.monotonic()
  var steps = 1
  while not host.scan().finished_pass { steps += 1 }
  report(label, start, host.stats().guest_pages)
  report("  its steps", start, steps)
}

// Reads words at random and writes them back, so that the contents stay as they were.
fn time_words(edit host: Host, guests: [GuestId], pages_each: Size, label: Str, writes: Bool) {
  count = 2_000_000
  var rng = random.new(1), word = [u8(0); 8]
  start = Clock.monotonic()
  for _ in 0..count {
    guest = guests[rng.below(guest_count)]
    address = rng.below(pages_each * page_size / 8) * 8
    host.read(guest, address, edit word)
    if writes { host.write(guest, address, word) }
  }

  report(label, start, count)
}

// Replaces each guest with its clone. The time includes removing the source.
fn time_clones(edit host: Host, edit guests: [GuestId], label: Str) {
  start = Clock.monotonic()
  for edit guest in guests {
    cloned = host.clone_guest(guest, :allowed)
    host.remove_guest(guest)
    guest = cloned
  }

  report(label, start, host.stats().guest_pages)
}

fn main() -> u8 {
  [argument] = Env.args() else return usage()
  mebibytes = argument.to_int() else return usage()
  if not 1 <= mebibytes <= pagemerge.max_pages / 256 / guest_count { return usage() }

  pages_each = mebibytes * 256
  total = guest_count * pages_each
  var host = Host.new(), guests = List<GuestId>(), start = Clock.monotonic()
  for _ in 0..guest_count { guests.push(host.add_guest(pages_each, :allowed)) }
  stamp_pages(edit host, guests, pages_each)
  report("new page", start, total)

  time_words(edit host, guests, pages_each, "word read and written", true)
  time_pass(edit host, "page checksummed")
  time_pass(edit host, "page searched for")
  time_pass(edit host, "settled page")
  time_words(edit host, guests, pages_each, "settled word read", false)
  check_pages(host, guests, pages_each)
  Console.print("{host.stats().saved_pages()} of {total} pages saved")

  start = Clock.monotonic()
  stamp_pages(edit host, guests, pages_each)
  report("page separated", start, total)
  check_pages(host, guests, pages_each)
  Console.print("{host.stats().merges_undone} merges undone, {host.stats().saved_pages()} left")

  time_clones(edit host, edit guests, "written page cloned")
  for _ in 0..2 {
    while not host.scan().finished_pass {}
  }

  // There's no room for even one more page.
  host.set_limit(host.stats().resident_pages)
  merges = host.stats().merges
  time_clones(edit host, edit guests, "settled page cloned")
  check_pages(host, guests, pages_each)
  Console.print("{host.stats().merges - merges} merges by cloning")
  0
}

fn usage() -> u8 {
  Log.line("usage: bench MIB_IN_EACH_GUEST")
  2
}
