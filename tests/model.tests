// Runs a Host beside plain memory that shares nothing, and checks every rule after every action.
// A second Host repeats each call, under the tightest limit that it should fit in.
import pagemerge { Backing, GuestId, Host, Problem, Sharing, default_budget, min_budget, page_size }
import random
import ./helpers { all_bytes, colliding_page }

const guest_count = 3
const pages_each = 3

type Who = Int where 0 <= it < guest_count
type PageNumber = Int where 0 <= it < pages_each

// There are few contents so that twins are common, and all of them have one checksum.
type Content = Int where 0 <= it < 3

// A place that's at the edge of a page, or one byte to either side.
type Edge { number: Int, nudge: Int } where 0 <= number <= pages_each and -1 <= nudge <= 1

fn Edge.address(self) -> Int {
  (@number * page_size + @nudge).clamp(0, pages_each * page_size)
}

type Action =
  | fill(Who, PageNumber, Content)
  | poke_across(Who, PageNumber, Bool)
  | write_zeros(Who, Edge, Edge)
  | discard(Who, Edge, Edge)
  | scan(u8)
  | finish_pass
  | set_sharing(Who, Sharing)
  | restart(Who, Sharing, Backing)
  | restart_as_clone(Who, Who, Sharing)

// A page needs one visit to be seen unchanged and another to merge, and they're in different
// passes.
type Age = empty | written | visited | seen_in_an_earlier_pass | old_enough

type Plain { id: GuestId, sharing: Sharing, memory: List<u8>, ages: List<Age> }

type World {
  host: Host,
  tight: Host,
  guests: List<Plain> = [],
  // The guests that were there at the first step of the pass under way.
  in_pass: List<GuestId>? = none,
  merges: Int = 0,
  undone: Int = 0,
  refusals: Int = 0,
  merges_by_cloning: Int = 0,
}

fn World.start_guest(edit self, sharing: Sharing, backing: Backing) -> Plain {
  id = @call_both(host => host.add_guest(pages_each, sharing, backing))
  Plain {
    id,
    sharing,
    memory: List.filled(pages_each * page_size, u8(0)),
    ages: List.filled(pages_each, if backing is :full { Age.written } else { Age.empty }),
  }
}

// The model doesn't know when the scanner gets to a page, so it asks whether the clone's was
// merged. `check` then rejects that for a page that's too young, or a guest that refuses sharing.
fn World.start_clone(edit self, source: Plain, sharing: Sharing) -> Plain {
  held_before = @host.stats().resident_pages
  was_merged = List.filled_by(pages_each, number => @host.is_merged(source.id, number * page_size))
  id = @call_both(host => host.clone_guest(source.id, sharing))

  var ages = copy source.ages
  for number, edit age in ages {
    if @host.is_merged(id, number * page_size) {
      expect @host.is_merged(source.id, number * page_size)
      @merges += 1
      @merges_by_cloning += 1
    } else {
      expect sharing is :refused or not was_merged[number]
      if age is not :empty { age = :written }
    }
  }

  expect @host.stats().resident_pages == held_before + ages.count(age => age is :written)
  Plain { id, sharing, memory: source.memory, ages }
}

fn World.remove_guest(edit self, who: Who) {
  id = @guests[who].id
  @call_both(host => host.remove_guest(id))
}

fn World.new() -> World {
  var world = World { host: Host.new(), tight: Host.new() }
  for who in 0..guest_count {
    guest = world.start_guest(:allowed, if who == 0 { :empty } else { :full })
    world.guests.push(guest)
  }

  world
}

// Makes a call on both Hosts, and returns the answer that they agree on. The one with no limit goes
// first, and so shows how many pages the call really takes.
fn World.call_both<T: Equal + Owned>(edit self, call: fn(edit Host) -> T fails Problem) -> T {
  answer = call(edit @host)
  held = @tight.stats().resident_pages
  needed = @host.stats().resident_pages
  if needed > held {
    @tight.set_limit(needed - 1)
    before = @tight.stats()
    expect call(edit @tight) fails :out_of_memory
    expect @tight.stats() == before
    for guest in @guests {
      // A guest that's being restarted has gone.
      bytes = all_bytes(@tight, guest.id) catch :no_such_guest { continue }
      expect bytes == guest.memory
    }

    @refusals += 1
  }

  @tight.set_limit(max(held, needed))
  tight_answer = call(edit @tight)
  expect tight_answer == answer
  expect pagemerge.Stats { ..@tight.stats(), limit: none } == @host.stats()
  answer
}

fn Plain.page(self, number: Int) -> [u8] { @memory.chunk(number, page_size) }

fn World.act(edit self, action: Action) {
  match action {
    :fill(who, number, content) => @write(who, number * page_size, colliding_page(u64(content)))
    :poke_across(who, number, bit) => @write(who, max(number * page_size - 1, 0), [u8(Int(bit)); 2])
    :write_zeros(who, a, b) => @write(
      who,
      min(a.address(), b.address()),
      List.filled((a.address() - b.address()).abs(), u8(0)),
    )
    :discard(who, a, b) =>
      @discard(who, min(a.address(), b.address()), max(a.address(), b.address()))
    :scan(extra) => _ = @scan(min_budget + Int(extra))
    :finish_pass => while not @scan(default_budget) {}
    :set_sharing(who, sharing) => {
      id = @guests[who].id
      @call_both(host => host.set_sharing(id, sharing))
      @guests[who].sharing = sharing
    }
    :restart(who, sharing, backing) => {
      @remove_guest(who)
      @guests[who] = @start_guest(sharing, backing)
    }
    // A guest may be replaced by its own clone.
    :restart_as_clone(who, source, sharing) => {
      cloned = @start_clone(@guests[source], sharing)
      @remove_guest(who)
      @guests[who] = cloned
    }
  }

  @check()
}

fn World.write(edit self, who: Who, address: Int, bytes: [u8]) {
  saved_before = @saved_pages()
  id = @guests[who].id
  @call_both(host => host.write(id, address, bytes))
  if bytes.is_empty() { return }

  edit guest = @guests[who]
  guest.memory[address..address + bytes.size].copy_from(bytes)
  for number in address / page_size..=(address + bytes.size - 1) / page_size {
    guest.ages[number] = :written
  }

  @undone += saved_before - @saved_pages()
}

fn World.discard(edit self, who: Who, start: Int, end: Int) {
  held_before = @held_pages()
  id = @guests[who].id
  freed = @call_both(host => host.discard(id, start, end - start))

  edit guest = @guests[who]
  for number in 0..pages_each {
    if start <= number * page_size and (number + 1) * page_size <= end {
      guest.memory[number * page_size..(number + 1) * page_size].fill(0)
      guest.ages[number] = :empty
    }
  }

  expect freed == held_before - @held_pages()
}

// Returns whether the step finished a pass.
fn World.scan(edit self, budget: Int) -> Bool {
  saved_before = @saved_pages()
  step = @call_both(host => host.scan(budget))
  expect step.work <= budget and step.merged == @saved_pages() - saved_before
  @merges += step.merged
  in_pass = @in_pass.take() else @guests.map(guest => guest.id)
  for edit guest in @guests {
    if not in_pass.has(guest.id) { continue }
    for edit age in guest.ages {
      age = match age {
        :empty => :empty
        :written | :visited => if step.finished_pass { :seen_in_an_earlier_pass } else { :visited }
        :seen_in_an_earlier_pass | :old_enough => :old_enough
      }
    }
  }

  if not step.finished_pass { @in_pass = in_pass }
  step.finished_pass
}

// Returns the contents of each page that passes the test.
fn World.pages_where(self, wanted: fn(Plain, Int) -> Bool) -> List<[u8]> {
  var out = List<[u8]>()
  for guest in @guests {
    for number in 0..pages_each {
      if wanted(guest, number) { out.push(guest.page(number)) }
    }
  }

  out
}

fn World.merged_pages(self) -> List<[u8]> {
  @pages_where((guest, number) => @host.is_merged(guest.id, number * page_size))
}

fn World.empty_pages(self) -> Int { @guests.sum(guest => guest.ages.count(age => age is :empty)) }

fn World.saved_pages(self) -> Int { duplicates(@merged_pages()) }

fn World.held_pages(self) -> Int { guest_count * pages_each - @empty_pages() - @saved_pages() }

// Counts the pages that are equal to an earlier one.
fn duplicates(pages: [[u8]]) -> Int {
  var count = 0
  for at, page in pages { count += Int(pages[..at].has(page)) }
  count
}

fn World.check(self) {
  merged = @merged_pages()
  for guest in @guests {
    expect all_bytes(@host, guest.id) == guest.memory
    expect all_bytes(@tight, guest.id) == guest.memory
    for number in 0..pages_each {
      if not @host.is_merged(guest.id, number * page_size) { continue }
      expect guest.sharing is :allowed and guest.ages[number] is :old_enough
      expect merged.count(page => page == guest.page(number)) >= 2
    }
  }

  stats = @host.stats()
  expect stats.guest_pages == guest_count * pages_each and stats.saved_pages() == @saved_pages()
  expect stats.empty_pages == @empty_pages()
  expect stats.merges == @merges and stats.merges_undone == @undone
}

// Once the writes stop, every twin that's allowed to merge does so within 18 whole passes.
fn World.check_that_it_settles(edit self, budget: Int) {
  for _ in 0..19 {
    while not @scan(budget) {}
    @check()
  }

  may_merge =
    @pages_where((guest, number) => guest.sharing is :allowed and guest.ages[number] is not :empty)
  expect @saved_pages() == duplicates(may_merge)

  // Each of those pages has now been searched for, so a clone is merged with it.
  for source in copy @guests {
    cloned = @start_clone(source, :allowed)
    expect source.sharing is :refused or not cloned.ages.has(:written)
  }
}

test "a host agrees with plain memory" (actions: List<Action>, extra_budget: u8) {
  var world = World.new()
  for action in actions { world.act(action) }
  world.check_that_it_settles(min_budget + Int(extra_budget))
}

fn any_edge(edit rng: random.Rng) -> Edge {
  Edge { number: rng.below(pages_each + 1), nudge: rng.below(3) - 1 }
}

// Generated lists are short, and seldom scan enough for a page to be merged many times over.
test "a host agrees with plain memory over a long run" {
  var world = World.new(), rng = random.new(each(0..3))
  for _ in 0..1500 {
    who = rng.below(guest_count)
    sharing: Sharing = if rng.chance(0.8) { :allowed } else { :refused }
    world.act(match rng.below(42) {
      0 => :restart(who, sharing, if rng.chance(0.5) { :full } else { :empty })
      1..=2 => :set_sharing(who, sharing)
      3..=4 => :poke_across(who, rng.below(pages_each), rng.chance(0.5))
      5..=12 => :fill(who, rng.below(pages_each), rng.below(3))
      13..=15 => :finish_pass
      16..=17 => :discard(who, any_edge(edit rng), any_edge(edit rng))
      18 => :write_zeros(who, any_edge(edit rng), any_edge(edit rng))
      19..=20 => :restart_as_clone(who, rng.below(guest_count), sharing)
      else => :scan(u8(rng.below(256)))
    })
  }

  expect world.undone > 20 and world.refusals > 20 and world.merges_by_cloning > 20
  world.check_that_it_settles(each(min_budget, default_budget))
}
