// Times small reads and writes, spread over a full guest of 256 pages, on a Host with no limit. Its
// arguments are the kind of turn, and how many to take. It prints the sum of the first bytes that
// it read, and logs the time.
import pagemerge { Host, page_size }

type Kind = pairs | writes | reads | pairs_across_pages

fn main() -> u8 {
  [name, number] = Env.args() else return usage()
  kind = Kind.from_name(name.text()) else return usage()
  turns = number.to_int() else return usage()
  if not 0 <= turns <= 1 << 40 { return usage() }

  var host = Host.new(), word = [u8(0); 8], sum = 0
  guest = host.add_guest(256, :allowed)
  (first, stride) = if kind is :pairs_across_pages { (page_size - 4, page_size) } else { (0, 4104) }
  start = Clock.monotonic()
  for n in 0..turns {
    address = first + (n * stride) % (255 * page_size)
    if kind is not :reads { host.write(guest, address, u64(n).le_bytes()) }
    if kind is not :writes { host.read(guest, address, edit word) }
    sum += Int(word[0])
  }

  Log.line("{(Clock.monotonic() - start).ms()} ms")
  Console.print("{sum}")
  0
}

fn usage() -> u8 {
  Log.line("usage: words pairs|writes|reads|pairs_across_pages TURNS")
  2
}
