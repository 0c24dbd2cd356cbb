import ./pagemerge { default_budget, page_size }

// Two equal pages, which were last written just as their longest rest began.
fn restless_twins() -> (Host, GuestId) {
  var host = Host.new()
  guest = host.add_guest(2, :allowed)
  for pass in 0..13 {
    for number in 0..2 { host.write(guest, number * page_size, [u8(pass)]) }
    if pass < 12 { expect host.scan().finished_pass }
  }

  (host, guest)
}

test "the slowest twins take all of 18 whole passes" {
  var (host, guest) = restless_twins()
  for _ in 0..17 { expect host.scan().finished_pass }
  expect not host.is_merged(guest, 0)
  expect host.scan().merged == 1
}

test "the rules apply to a real host" {
  var (host, guest) = restless_twins()
  expect quiet_twins_merge(edit host, default_budget, guest, 0, guest, page_size)
  expect saving_is_in_range(host)
  host.set_limit(each(1, 2))
  call: Call = each(
    :add_guest(1, :allowed, :full),
    :clone_guest(guest, :refused),
    :write(guest, 0, [1]),
    :set_sharing(guest, :refused),
  )
  expect limit_is_exact(edit host, call)
}

test "the rule about large numbers applies to a real host" {
  var (host, guest) = restless_twins()
  no_number_is_too_large(edit host, guest, each(:full, :empty), each(0, 129, Int.max_value()))
}

test "the rules about clones apply to a real host" {
  var (host, guest) = restless_twins()
  expect quiet_guest_clones_for_free(edit host, default_budget, guest)
  ones = [u8(1); page_size]
  other = clones_are_apart(edit host, guest, each(:allowed, :refused), each(true, false), 0, ones)
  var first = [u8(0)]
  host.read(other, 0, edit first)
  expect first == [12]
}
