// What the scanner remembers about a page that may still be changing.
//
// A checksum can collide, so it's the mark left by a write that says whether a page may have
// changed. Checksums say whether it keeps changing, and such a page is left unread for a while.

// The most passes in a row that go by a page without reading it.
pub const max_rest = 8

type Rest = u8 where it <= max_rest

pub type History {
  pub readonly checksum: u64,
  pub readonly is_written: Bool = true,
  pub readonly rest: Rest = 0,
  next_rest: Rest = 0,
}

// A page counts as written until its first visit, so the checksum that it starts with is never
// used in a search.
pub fn History.new(checksum: u64 = 0) -> History { History { checksum } }

pub fn History.note_write(edit self) { @is_written = true }

// Notes a pass that went by without reading the page.
pub fn History.note_rest(edit self) {
  require @rest > 0

  @rest -= 1
}

// Notes a visit to a page that was written. Each new checksum in a row doubles its rest.
pub fn History.note_checksum(edit self, checksum: u64) {
  if checksum == @checksum {
    @next_rest = 0
  } else {
    @rest = @next_rest
    @next_rest = if @next_rest == 0 { 1 } else { min(2 * @next_rest, max_rest) }
  }

  @checksum = checksum
  @is_written = false
}

// The most visits that it takes for the page to be searched for, if it isn't written again.
pub spec fn History.visits_left(self) -> Int {
  claim 1 <= result <= 2 * max_rest + 2

  @rest + (if @is_written { 1 + @next_rest } else { 0 }) + 1
}
