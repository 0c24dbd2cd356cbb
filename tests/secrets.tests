// What one guest can learn of another's bytes, from the answers that it gets.
import pagemerge { GuestId, Host, Problem, Sharing, Stats, Step, min_budget, page_size }
import random
import ./helpers { all_bytes, colliding_page, run_passes, settle }

// Adds a guest that holds a pin, and one with a guess at it in each of two pages.
fn add_holder_and_guesser(edit host: Host, pin: Str, sharing: Sharing) -> (GuestId, GuestId) {
  holder = host.add_guest(1, sharing)
  host.write(holder, 0, pin)
  guesser = host.add_guest(2, :allowed)
  host.write(guesser, 0, "pin 1233")
  host.write(guesser, page_size, "pin 1234")
  (holder, guesser)
}

test "on a full host, just the write to a right guess at a shared page is out of memory" {
  var host = Host.new()
  (holder, guesser) = add_holder_and_guesser(edit host, "pin 1234", :allowed)
  settle(edit host)
  host.set_limit(host.stats().resident_pages)
  expect host.set_sharing(holder, :refused) fails :out_of_memory
  expect host.write(guesser, 0, "x") succeeds
  expect host.write(guesser, page_size, "x") fails :out_of_memory
}

test "discarding a right guess frees nothing, if the holder or its clone allows sharing" {
  var host = Host.new()
  (holder_sharing, clone_sharing): (Sharing, Sharing) =
    each((:allowed, :refused), (:refused, :allowed))
  (holder, guesser) = add_holder_and_guesser(edit host, "pin 1234", holder_sharing)
  _ = host.clone_guest(holder, clone_sharing)
  settle(edit host)
  expect host.discard(guesser, 0, page_size) == 1
  expect host.discard(guesser, page_size, page_size) == 0
}

// Returns every step and total, when a guest that holds this pin and its clone both refuse.
fn guess_at(pin: Str) -> List<(Step?, Stats)> {
  var host = Host.new(), seen = List<(Step?, Stats)>()
  (holder, guesser) = add_holder_and_guesser(edit host, pin, :refused)
  _ = host.clone_guest(holder, :refused)
  for _ in 0..19 {
    step = host.scan()
    expect step.finished_pass
    seen.push((step, host.stats()))
  }

  for address in [0, page_size] {
    expect not host.is_merged(guesser, address)
    expect host.discard(guesser, address, page_size) == 1
    seen.push((none, host.stats()))
  }

  seen
}

expect guess_at("pin 1234") == guess_at("pin 9999")

const pages_each = 2

// The first two guests always refuse sharing, and the other two guess.
type Who = Int where 0 <= it < 4
type PageNumber = Int where 0 <= it < pages_each
type Content = Int where 0 <= it < 3

fn is_private(who: Who) -> Bool { who < 2 }

type Action =
  | fill(Who, PageNumber, Content)
  | discard(Who, PageNumber)
  | set_sharing(Who, Sharing)
  | restart_as_clone(Who, Bool, Sharing)
  | leave_room(PageNumber)
  | remove_limit
  | scan(u8)
  | finish_pass

// Worlds differ only in their `secret`, which changes each page that a private guest writes.
type World { host: Host, guests: List<GuestId>, secret: Content }

fn World.new(secret: Content) -> World {
  var host = Host.new(), guests = List<GuestId>()
  for who in 0..4 {
    guests.push(host.add_guest(pages_each, if is_private(who) { :refused } else { :allowed }))
  }

  World { host, guests, secret }
}

// Returns the call's answer, as text.
fn World.act(edit self, action: Action) -> Text fails Problem {
  match action {
    :fill(who, number, content) => {
      written = if is_private(who) { (content + @secret) % 3 } else { content }
      @host.write(@guests[who], number * page_size, colliding_page(u64(written)))
    }
    :discard(who, number) => return "{@host.discard(@guests[who], number * page_size, page_size)}"
    :set_sharing(who, sharing) =>
      @host.set_sharing(@guests[who], if is_private(who) { :refused } else { sharing })
    // A guest is replaced by a clone of itself, or of the other of its kind.
    :restart_as_clone(who, is_of_other, sharing) => {
      source = @guests[who ^ Int(is_of_other)]
      cloned = @host.clone_guest(source, if is_private(who) { :refused } else { sharing })
      @host.remove_guest(@guests[who])
      @guests[who] = cloned
    }
    :leave_room(pages) => @host.set_limit(@host.stats().resident_pages + pages)
    :remove_limit => @host.remove_limit()
    :scan(extra) => return "{@host.scan(min_budget + Int(extra))}"
    :finish_pass => run_passes(edit @host, 1)
  }

  "done"
}

fn expect_same_answers(actions: [Action], secret: Content) {
  var a = World.new(0), b = World.new(secret)
  for action in actions {
    answer = a.act(action) catch problem { "{problem}" }
    other_answer = b.act(action) catch problem { "{problem}" }
    expect answer == other_answer and a.host.stats() == b.host.stats() and a.guests == b.guests
    for guest in a.guests[2..] {
      expect all_bytes(a.host, guest) == all_bytes(b.host, guest)
      for address in 0..pages_each * page_size by page_size {
        expect a.host.is_merged(guest, address) == b.host.is_merged(guest, address)
      }
    }
  }
}

test "the bytes of guests that always refuse change no other answer" (actions: List<Action>) {
  expect_same_answers(actions, each(1, 2))
}

// Generated lists are short, and seldom scan enough for a guess to be merged.
test "the bytes of guests that always refuse change no other answer over a long run" {
  var rng = random.new(each(0..3)), actions = List<Action>()
  for _ in 0..1000 {
    who = rng.below(4)
    sharing: Sharing = if rng.chance(0.8) { :allowed } else { :refused }
    actions.push(match rng.below(20) {
      0..=4 => :fill(who, rng.below(pages_each), rng.below(3))
      5 => :discard(who, rng.below(pages_each))
      6 => :set_sharing(who, sharing)
      7 => :restart_as_clone(who, rng.chance(0.5), sharing)
      8 => :leave_room(rng.below(pages_each))
      9 => :remove_limit
      10..=13 => :finish_pass
      else => :scan(u8(rng.below(256)))
    })
  }

  expect_same_answers(actions, each(1, 2))
}
