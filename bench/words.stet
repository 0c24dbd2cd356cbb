// Times pairs of a small write and read, spread over a full guest of 256 pages, on a Host with no
// limit. Its argument is the number of pairs. It prints the sum of the first bytes that it read.
import pagemerge { Host, page_size }

fn main() -> u8 {
  [argument] = Env.args() else return usage()
  pairs = argument.to_int() else return usage()
  if not 0 <= pairs <= 1 << 40 { return usage() }

  var host = Host.new(), word = [u8(0); 8], sum = 0
  guest = host.add_guest(256, :allowed)
  start = Clock.monotonic()
  for n in 0..pairs {
    address = (n * 4104) % (255 * page_size)
    host.write(guest, address, u64(n).le_bytes())
    host.read(guest, address, edit word)
    sum += Int(word[0])
  }

  Log.line("{(Clock.monotonic() - start).ms()} ms")
  Console.print("{sum}")
  0
}

fn usage() -> u8 {
  Log.line("usage: words PAIRS")
  2
}
