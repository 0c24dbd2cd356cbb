import pagemerge { GuestId, Host }

pub fn bytes_at(host: Host, guest: GuestId, address: Int, size: Size) -> List<u8> {
  var out = List.filled(size, u8(0xee))
  host.read(guest, address, edit out)
  out
}
