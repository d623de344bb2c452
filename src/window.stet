// Remembers which triggers are closed, in a fixed amount of memory however long the run is.
import ./event { Trigger }

// How far trigger numbers have to advance beyond an event for its deadline to pass.
pub type Distance = Int where it >= 1

const no_trigger = -1

// Only the newest `distance` triggers are short of their deadline. No two of those have the same
// remainder, so each has its own place in `closed_early`, which never has to be cleared.
pub type Window {
  pub readonly distance: Distance,
  pub readonly newest: Trigger = 0,
  closed_early: List<Int>,
} where closed_early.size == distance
  claim every trigger in @closed_early { trigger <= @newest }

pub fn Window.new(distance: Distance) -> Window {
  claim result.distance == distance and result.newest == 0
  claim every trigger: Trigger { not result.is_closed(trigger) }

  Window { distance, closed_early: List.filled(distance, no_trigger) }
}

pub fn Window.is_overdue(self, trigger: Trigger) -> Bool { @newest - trigger >= @distance }

pub fn Window.is_closed(self, trigger: Trigger) -> Bool {
  @is_overdue(trigger) or @closed_early[trigger % @distance] == trigger
}

pub fn Window.advance_to(edit self, trigger: Trigger) {
  claim @newest == max(old @newest, trigger) and @distance == old @distance
  claim every other: Trigger {
    @is_closed(other) == ((old self).is_closed(other) or @newest - other >= @distance)
  }

  @newest = max(@newest, trigger)
}

pub fn Window.close(edit self, trigger: Trigger) {
  require trigger <= @newest
  claim @newest == old @newest and @distance == old @distance

  // No other trigger is closed or reopened, though it may share this one's place.
  claim every other: Trigger {
    @is_closed(other) == (other == trigger or (old self).is_closed(other))
  }

  // An overdue trigger's place may belong to a newer one by now.
  if not @is_overdue(trigger) { @closed_early[trigger % @distance] = trigger }
}

pub fn Window.close_through(edit self, highest: Trigger) {
  require @newest <= highest
  claim @newest == highest and @distance == old @distance
  claim every trigger: Trigger { @is_closed(trigger) == (trigger <= highest) }

  @advance_to(highest)
  for back in 0..@distance {
    invariant every trigger: Trigger {
      if highest - back < trigger <= highest { @is_closed(trigger) }
    }

    if back <= highest { @close(highest - back) }
  }
}

test "closing every trigger up to one leaves the next open" {
  var window = Window.new(each(1, 3, 1000))
  highest = each(0, 2, 500, Int.max_value() - 1)
  window.close_through(highest)
  for back in 0..=min(highest, 1001) { expect window.is_closed(highest - back) }
  expect not window.is_closed(highest + 1)
}

test "a trigger closes when the newest is the distance beyond it" {
  var window = Window.new(3)
  window.advance_to(12)
  expect window.is_closed(9) and not window.is_closed(10)
  window.advance_to(5)
  expect window.newest == 12
}

test "triggers that share a place aren't mixed up" {
  var window = Window.new(3)
  window.advance_to(10)
  window.close(10)
  expect window.is_closed(10) and not window.is_closed(13)

  window.advance_to(13)
  window.close(13)
  window.close(10)
  expect window.is_closed(10) and window.is_closed(13)
}

test "the largest trigger number doesn't overflow" {
  var window = Window.new(2)
  window.advance_to(Int.max_value())
  expect window.is_closed(0) and not window.is_closed(Int.max_value() - 1)
}
