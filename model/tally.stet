// Counts the ticks that the clutch spends in each state.

import ./clutch { ClutchState }

pub data TickCounts { open: Size = 0, slipping: Size = 0, locked: Size = 0 }

// The clutch's state and its history. Only `record` changes them, so they can't disagree.
pub type Tally {
  pub readonly state: ClutchState,
  pub readonly ticks: Size,
  pub readonly counts: TickCounts,
}
  claim @counts.open + @counts.slipping + @counts.locked == @ticks

pub fn Tally.new() -> Tally { Tally { state: :open, ticks: 0, counts: TickCounts {} } }

// Counts one more tick, which the clutch spent in `state`.
pub fn Tally.record(edit self, state: ClutchState) {
  claim @state == state and @ticks == old @ticks + 1
  claim is_counted_once(old @counts, @counts, state)

  @state = state
  @ticks = Size.of(@ticks + 1) else count_is_full()
  match state {
    :open => @counts.open += 1
    :slipping => @counts.slipping += 1
    :locked => @counts.locked += 1
  }
}

pub fn count_is_full() -> never { panic("the run has more ticks than can be counted") }

// **Rule 3.** The count for `state` has gone up by one, and the others haven't moved.
pub spec fn is_counted_once(before: TickCounts, after: TickCounts, state: ClutchState) -> Bool {
  after.open == before.open + Int(state is :open)
    and after.slipping == before.slipping + Int(state is :slipping)
    and after.locked == before.locked + Int(state is :locked)
}
