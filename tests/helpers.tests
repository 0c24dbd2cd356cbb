import pagemerge { Budget, GuestId, Host, Sharing, default_budget, page_size }

pub fn bytes_at(host: Host, guest: GuestId, address: Int, size: Size) -> List<u8> {
  var out = List.filled(size, u8(0xee))
  host.read(guest, address, edit out)
  out
}

// Adds a guest with a page for each letter. The pages are zeros, apart from that letter at the end.
pub fn add_guest(edit host: Host, letters: Str, sharing: Sharing = :allowed) -> GuestId {
  guest = host.add_guest(letters.size, sharing)
  for number, letter in letters.bytes { set_letter(edit host, guest, number, letter) }
  guest
}

pub fn set_letter(edit host: Host, guest: GuestId, number: Int, letter: u8) {
  host.write(guest, (number + 1) * page_size - 1, [letter])
}

// Returns each page's letter, in upper case if the page is merged.
pub fn picture(host: Host, guest: GuestId) -> Text {
  var out = ""
  for start in 0..host.memory_size(guest) by page_size {
    letter = bytes_at(host, guest, start + page_size - 1, 1)[0]
    out.push_char(Char(if host.is_merged(guest, start) { letter.upper_ascii() } else { letter }))
  }

  out
}

pub fn run_passes(edit host: Host, count: Size, budget: Budget = default_budget) {
  for _ in 0..count {
    while not host.scan(budget).finished_pass {}
  }
}
