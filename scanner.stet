// One step of the scanner. What a visit does to a page is in page.stet.

part of pagemerge

// Visits pages from where the last step stopped, until the budget is spent or the pass ends. A step
// never starts a second pass, so guests get to run between any two visits to a page. A guest that
// was added or cloned since the pass's first step waits for the next pass.
pub fn Host.scan(edit self, budget: Budget = default_budget) -> Step {
  // No guest reads different bytes because of a merge.
  claim every id: GuestId {
    @keeps_bytes(old self, id) and @keeps_empty_pages(old self, id)
  }

  claim @memory.keeps_guest_list(old @memory) and @memory.keeps_bytes_of_all_pages(old @memory)

  // A page that was written since its last visit still has its own bytes.
  claim @has_merged_no_written_page(old self)

  // One that the step didn't reach is still marked as written.
  claim @keeps_write_marks_of_unreached_pages(old self, @end_of(old self, result))

  // A pass lasts from its first step to its last, and visits no guest that came in between.
  claim @pass == if result.finished_pass { none } else { some((old self).current_pass()) }
  claim before Memory.visit(memory, slot, _, _) {
    slot < memory.guests.size and (old self).current_pass().covers(memory.guests[slot])
  }

  // Each merge that it reports frees a page, and is added to the total.
  claim @memory.has_merged(old @memory, result.merged)

  // Every pass brings each page that may be shared closer to settling, and every step brings the
  // end of its pass closer. proved.stet goes on to show that twins merge.
  claim every id: GuestId {
    every address: Int {
      if @allows_sharing(id) {
        @passes_left(id, address)
          <= max((old self).passes_left(id, address) - Int(result.finished_pass), 0)
      }
    }
  }

  claim result.finished_pass or @left_in_pass() < (old self).left_in_pass()

  // A step keeps to its budget.
  claim result.work <= budget
  claim never allocates

  // It reports the work that it did: 1 for each page that it looked at or guest that it left, and
  // 64 for each checksum, walk and comparison.
  claim result.work == work_of_visits() + (@end_of(old self, result).slot - old @cursor.slot)

  claim never uses tree.Tree.seek except [copies.Copies.search]

  // This much pays for any search, however many checksums collide, so it always moves the cursor.
  claim if budget >= 2945 {
    result.finished_pass or (old @cursor).is_before(@cursor.slot, @cursor.page)
  }

  claim never panics except [counter.is_full]
  claim terminates

  pass = @current_pass()
  @pass = pass

  var step = Step {}
  while @cursor.slot < pass.slot_count {
    invariant @is_partway_through(old self, step, budget)
    invariant step.work == work_of_visits() + (@cursor.slot - old @cursor.slot)
    decreases pass.slot_count - @cursor.slot

    visit_count = pass.visit_count(@memory.guests[@cursor.slot])
    if not @visit_pages(visit_count, budget, edit step, proof_only(old self)) { return step }

    proof pages_passed_are_few(old @memory, @cursor)
    proof next_slot_is_closer(pass, @cursor, @memory.guests)

    // Leaving a slot takes work too, so that a step over many slots keeps to its budget.
    if step.work == budget { return step }
    @cursor = Cursor { slot: @cursor.slot + 1 }
    step.work += page.look_work
  }

  @pass = none
  @cursor = Cursor {}
  step.finished_pass = true
  step
}

// Visits a guest's pages from the cursor on, until `count` of them are behind it. Returns false if
// the budget runs out first. `start` is the Host as it was when the step began.
//
// This is a second loop so that `scan` asks about each guest just once. Asking at every page made a
// look at a settled one a third slower. It's inline to save a call for each guest.
inline fn Host.visit_pages(
  edit self,
  count: Size,
  budget: Budget,
  edit step: Step,
  start: ProofOnly<Host>,
) -> Bool {
  spec pass = start.current_pass()

  proved require @is_partway_through(start, step, budget) and @cursor.slot < pass.slot_count
  proved require count == pass.visit_count(@memory.guests[@cursor.slot])
  claim @cursor.slot == old @cursor.slot and step.work == old step.work + work_of_visits()
  claim if result {
    @is_partway_through(start, step, budget) and @cursor.page >= count
  } else {
    @keeps_rules_of_step(start, step, budget)
      and @left_in_pass() < start.left_in_pass()
      and (budget < page.max_search_work or start.cursor.is_before(@cursor.slot, @cursor.page))
  }

  claim never panics except [counter.is_full]
  claim terminates

  while @cursor.page < count {
    invariant @is_partway_through(start, step, budget) and @cursor.slot == old @cursor.slot
    invariant step.work == old step.work + work_of_visits()
    decreases count - @cursor.page

    proof pages_passed_are_few(start.memory, @cursor)

    if step.work == budget { return false }
    spec before = @memory
    visit = @memory.visit(@cursor.slot, @cursor.page, budget - step.work)
    prove pass.ahead_of(@cursor, @memory.guests) == pass.ahead_of(@cursor, before.guests)
    step.work += visit.work
    match visit.outcome {
      :merged => step.merged += 1
      :changing => step.changing += 1
      :empty | :already_settled | :no_twin => {}
      :over_budget | :paused(_) => return false
    }

    step.pages += 1
    @cursor.page += 1
  }

  true
}

// Returns the pass that's under way, or else the one that a step would begin now.
fn Host.current_pass(self) -> Pass {
  @pass else Pass { slot_count: @memory.guests.size, next_serial: @next_serial }
}

// Only the claims of `scan` use these definitions.

// The work of the visits that a call has really made.
spec fn work_of_visits() -> Int { Memory.visit.calls.size + 64 * page.page_work_calls() }

// What holds after any visit of a step that began with the Host as `before`, even an unfinished
// one.
spec fn Host.keeps_rules_of_step(self, before: Host, step: Step, budget: Int) -> Bool {
  @pass == before.current_pass()
    and step.work <= budget
    and @memory.keeps_guest_list(before.memory)
    and @memory.keeps_bytes_of_all_pages(before.memory)
    and @memory.has_merged(before.memory, step.merged)
    and @has_merged_no_written_page(before)
    and @keeps_write_marks_of_unreached_pages(before, @cursor)
    and @has_skipped_no_page(before)
}

// What holds as long as each of the step's visits has moved the cursor on.
spec fn Host.is_partway_through(self, before: Host, step: Step, budget: Int) -> Bool {
  pass = before.current_pass()
  guests = before.memory.guests
  moved = pass.ahead_of(before.cursor, guests) - pass.ahead_of(@cursor, @memory.guests)
  @keeps_rules_of_step(before, step, budget)
    and @memory.copies.count - before.memory.copies.count <= moved
    // Even with no limit on its budget, a step is too short for its counts to overflow.
    and step.merged + step.changing <= step.pages <= @cursor.pages_passed(guests)
    and step.work <= @cursor.slot + step.pages * page.max_search_work
    and if step.work == 0 {
      identical(@memory, before.memory) and @cursor == before.cursor
    } else {
      before.cursor.is_before(@cursor.slot, @cursor.page) and moved > 0
    }
}

// Where the latest step stopped, before any return to the start.
spec fn Host.end_of(self, before: Host, step: Step) -> Cursor {
  if step.finished_pass { Cursor { slot: before.current_pass().slot_count } } else { @cursor }
}

// Whether no page that may be shared is more passes from settling than it was.
spec fn Host.has_skipped_no_page(self, before: Host) -> Bool {
  every slot, guest in before.memory.guests {
    every number: Int {
      guest.sharing is :refused
        or @page_passes_left(slot, number) <= before.page_passes_left(slot, number)
    }
  }
}

// Whether each page that was marked as written still has its own bytes.
spec fn Host.has_merged_no_written_page(self, before: Host) -> Bool {
  every slot: Int {
    every number: Int {
      if before.memory.is_written(slot, number) {
        @memory.has_page(slot, number) and @memory.guests[slot].pages[number] is :own(_)
      }
    }
  }
}

// Whether written pages are still marked, apart from those between the old cursor and `end`.
spec fn Host.keeps_write_marks_of_unreached_pages(self, before: Host, end: Cursor) -> Bool {
  every slot: Int {
    every number: Int {
      was_reached =
        before.cursor.is_before(slot, number + 1) and not end.is_before(slot, number + 1)
      was_reached or not before.memory.is_written(slot, number) or @memory.is_written(slot, number)
    }
  }
}
