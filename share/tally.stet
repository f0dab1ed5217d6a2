// What became of answers between the two rounds.

pub table Change | label: Str {
  gained         | "Wrong → right"
  lost           | "Right → wrong"
  stayed_right   | "Stayed right"
  stayed_wrong   | "Stayed wrong"
}

pub data Tally { gained: Size = 0, lost: Size = 0, stayed_right: Size = 0, stayed_wrong: Size = 0 }

// An answer that doesn't count is none.
pub fn Tally.of(changes: [Change?]) -> Tally {
  Tally {
    gained: changes.count(change => change == :gained),
    lost: changes.count(change => change == :lost),
    stayed_right: changes.count(change => change == :stayed_right),
    stayed_wrong: changes.count(change => change == :stayed_wrong),
  }
}

pub fn Tally.sum(tallies: [Tally]) -> Tally {
  claim every change: Change {
    result.count(change) == tallies.sum(tally => tally.count(change))
  }

  Tally {
    gained: tallies.sum(tally => tally.gained),
    lost: tallies.sum(tally => tally.lost),
    stayed_right: tallies.sum(tally => tally.stayed_right),
    stayed_wrong: tallies.sum(tally => tally.stayed_wrong),
  }
}

pub fn Tally.count(self, change: Change) -> Size {
  match change {
    :gained => @gained
    :lost => @lost
    :stayed_right => @stayed_right
    :stayed_wrong => @stayed_wrong
  }
}

pub fn Tally.total(self) -> Int { @gained + @lost + @stayed_right + @stayed_wrong }
pub fn Tally.right_before(self) -> Int { @stayed_right + @lost }
pub fn Tally.right_after(self) -> Int { @stayed_right + @gained }

// How far the share of right answers rose, in percentage points. It's none if nothing counted,
// which isn't the same as no gain.
pub fn Tally.score(self) -> Int? {
  spec answers = @gained + @lost + @stayed_right + @stayed_wrong
  claim (result is none) == (answers == 0)

  // It's within half a point of the true rise, and a gain is never shown as a loss, or a loss as a
  // gain.
  claim if result is some(points) {
    2 * (points * answers - 100 * (@gained - @lost)).abs() <= answers
  }

  claim if result is some(points) {
    -100 <= points <= 100 and (points <= 0 or @gained > @lost) and (points >= 0 or @lost > @gained)
  }

  @percent(@gained - @lost)
}

// Rounds halves away from zero, so that a loss is as large as the same gain.
pub fn Tally.percent(self, count: Int) -> Int? {
  total = @total()
  if total == 0 { return none }
  size = (200 * count.abs() + total) / (2 * total)
  if count < 0 { -size } else { size }
}

expect Tally {}.score() is none
expect Tally { stayed_wrong: 2 }.score() == 0
expect Tally { gained: 3, lost: 1, stayed_right: 2 }.score() == 33
expect Tally { gained: 2, stayed_wrong: 1 }.score() == 67
expect Tally { gained: 1, stayed_wrong: 7 }.score() == 13
expect Tally { lost: 1, stayed_wrong: 7 }.score() == -13
