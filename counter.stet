// Totals that only grow. They're the one thing here that could panic, once 2^56 merges were made or
// guests were added. Cloning merges fastest, and at one merge in every 10 ns, that takes over 20
// years.

pub fn one_more(total: Size) -> Size {
  claim result == total + 1
  claim before is_full { total == 1 << 56 }

  Size.of(total + 1) else is_full()
}

pub fn is_full() -> never { panic("a total has passed 2^56") }
