// Twenty guests boot the same software. A scanner merges their pages as they run, and then an
// update separates some of those pages again.
import pagemerge { GuestId, Host, Sharing, page_size }
import random

const guest_count = 20

// Each guest has the software, then data of its own, then a clock, and then free pages of zeros.
const software_pages = 160
const data_pages = 32
const clock_address = (software_pages + data_pages) * page_size
const pages_each = 256

fn boot(edit host: Host, number: Int, sharing: Sharing) -> GuestId {
  guest = host.add_guest(pages_each, sharing)
  host.write(guest, 0, noise(0, software_pages))
  host.write(guest, software_pages * page_size, noise(100 + number, data_pages))
  guest
}

fn noise(seed: Int, page_count: Size) -> List<u8> {
  var rng = random.new(seed)
  rng.bytes(page_count * page_size)
}

// Lets the guests and the scanner take turns until the scanner has been past every page.
fn run_pass(edit host: Host, guests: [GuestId], edit time: u64) {
  loop {
    time += 1
    for guest in guests { host.write(guest, clock_address, time.le_bytes()) }
    if host.scan().finished_pass { return }
  }
}

fn report(host: Host, label: Str) {
  stats = host.stats()
  saved = "{stats.saved_bytes() / 1024} of {stats.guest_pages * page_size / 1024} KiB saved"
  Console.print("{label}: {saved}, {stats.merges_undone} merges undone")
}

fn main() {
  var host = Host.new(), guests = List<GuestId>(), time: u64 = 0
  for number in 0..guest_count {
    // One owner doesn't want to share.
    guests.push(boot(edit host, number, if number == 0 { :refused } else { :allowed }))
  }

  for pass in 1..=2 {
    run_pass(edit host, guests, edit time)
    report(host, "pass {pass}")
  }

  for guest in guests[10..] { host.write(guest, 0, noise(1, 40)) }
  report(host, "ten guests update 40 pages")

  for pass in 3..=4 {
    run_pass(edit host, guests, edit time)
    report(host, "pass {pass}")
  }
}
