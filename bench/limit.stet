// Writes, merges, separates and discards an empty guest's pages, under the tightest limits. After
// each stage it prints the time taken and the process's real memory, which it asks Linux for.
// Its arguments are the number of MiB in the guest, and how many of those to write.
import io
import pagemerge { GuestId, Host, page_size }

data WrongCount { expected: Int, found: Int }

// Returns a line of the process's status, such as its resident size, in KiB.
fn status_kib(name: Str) -> Int {
  status = io.read("/proc/self/status").utf8_lossy()
  for line in status.lines() {
    if line.strip_prefix(name) is some(rest) and rest.trim_suffix("kB").trim().to_int() is some(n) {
      return n
    }
  }

  panic("Linux reports {name}")
}

fn report(label: Str, edit start: MonotonicTime) {
  took = (Clock.monotonic() - start).ms()
  Console.print(
    "{label}: {status_kib("VmHWM:")} KiB at most, {status_kib("VmRSS:")} now, {took} ms"
  )
  start = Clock.monotonic()
}

fn check_count(expected: Int, found: Int) {
  if found != expected { fail WrongCount { expected, found } }
}

// Gives every page one twin.
fn write_pairs(edit host: Host, guest: GuestId, page_count: Size) {
  for number in 0..page_count {
    host.write(guest, number * page_size, u64(number / 2).le_bytes())
  }
}

fn main() -> u8 {
  [first, second] = Env.args() else return usage()
  guest_mib = first.to_int() else return usage()
  written_mib = second.to_int() else return usage()
  if not 1 <= written_mib <= guest_mib <= pagemerge.max_pages / 256 { return usage() }

  page_count = written_mib * 256
  var host = Host.new(), start = Clock.monotonic()
  report("started", edit start)

  host.set_limit(0)
  guest = host.add_guest(guest_mib * 256, :allowed, :empty)
  while not host.scan().finished_pass {}
  report("empty", edit start)

  host.set_limit(page_count)
  write_pairs(edit host, guest, page_count)
  report("written", edit start)

  for _ in 0..2 {
    while not host.scan().finished_pass {}
  }

  check_count(page_count / 2, host.stats().resident_pages)
  report("merged", edit start)

  host.set_limit(page_count - 1)
  host.set_sharing(guest, :refused) catch :out_of_memory {}
  check_count(page_count / 2, host.stats().resident_pages)
  report("out of memory", edit start)

  host.set_limit(page_count)
  host.set_sharing(guest, :refused)
  report("separated", edit start)

  check_count(page_count, host.discard(guest, 0, host.memory_size(guest)))
  report("discarded", edit start)

  // This also keeps the Host from being freed before the last report.
  check_count(guest_mib * 256, host.stats().empty_pages)
  0
}

fn usage() -> u8 {
  Log.line("usage: limit MIB_IN_THE_GUEST MIB_TO_WRITE")
  2
}
