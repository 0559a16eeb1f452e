// A slow model of the line, written from the spec's words. It follows one piece at a time, with a
// state for each level and each count of passes, and shares no code with the program.
import big { Integer }

pub data Ratio { top: Integer, bottom: Integer }

pub fn ratio(top: Int, bottom: Int = 1) -> Ratio {
  lowest_terms(Integer.from_int(top), Integer.from_int(bottom))
}

pub fn lowest_terms(top: Integer, bottom: Integer) -> Ratio {
  common = top.magnitude.gcd(bottom.magnitude).to_integer().mul_int(bottom.sign())
  Ratio {
    top: top.div_rounded(common, :down) else panic("division by 0"),
    bottom: bottom.div_rounded(common, :down) else panic("division by 0"),
  }
}

pub fn Ratio.add(self, other: Ratio) -> Ratio {
  lowest_terms(@top.mul(other.bottom).add(other.top.mul(@bottom)), @bottom.mul(other.bottom))
}

pub fn Ratio.sub(self, other: Ratio) -> Ratio { @add(other.mul(ratio(-1))) }

pub fn Ratio.mul(self, other: Ratio) -> Ratio {
  lowest_terms(@top.mul(other.top), @bottom.mul(other.bottom))
}

pub fn Ratio.div(self, other: Ratio) -> Ratio {
  lowest_terms(@top.mul(other.bottom), @bottom.mul(other.top))
}

pub fn Ratio.is_negative(self) -> Bool { @top.sign() < 0 }

// The last level has no `relax`, and 1 for `passes`.
pub data Level { check: Ratio, passes: Int, relax: Int?, tighten: Int }

type SomeTenths = Int where 1 <= it <= 10
type FewPasses = Int where 1 <= it <= 3

// `relax` and `tighten` choose among the levels that this one may move to.
pub data DrawnLevel { check: SomeTenths, passes: FewPasses, relax: u8, tighten: u8 }
pub type DrawnLevels = List<DrawnLevel> where 1 <= it.size <= 6

pub fn levels_of(drawn: DrawnLevels) -> List<Level> {
  List.filled_by(drawn.size, at => {
    level = drawn[at]
    check = ratio(level.check, 10)
    tighten = Int(level.tighten) % max(at, 1)
    later_levels = drawn.size - 1 - at
    if later_levels == 0 { return Level { check, passes: 1, relax: none, tighten } }
    Level { check, passes: level.passes, relax: at + 1 + Int(level.relax) % later_levels, tighten }
  })
}

// Like `levels_of`, but the first level checks all, as it has to in a file.
pub fn levels_for_file(drawn: DrawnLevels) -> List<Level> {
  var levels = levels_of(drawn)
  levels[0].check = ratio(1)
  levels
}

// Writes the `level` lines of a file, for levels that are named L0, L1 and so on.
pub fn level_lines(levels: [Level]) -> Text {
  var text = ""
  for at, level in levels {
    text.add("level L{at} check {level.check.top}/{level.check.bottom}")
    if level.relax is some(to) { text.add(" passes {level.passes} relax L{to}") }
    if at > 0 { text.add(" tighten L{level.tighten}") }
    text.add("\n")
  }

  text
}

// Each figure is a share of production.
pub data LongRun {
  checked: Ratio,
  removed: Ratio,
  shipped: Ratio,
  escaped: Ratio,
  at_level: List<Ratio>,
}

pub fn LongRun.is_over(self, limit: Ratio) -> Bool {
  @shipped.mul(limit).sub(@escaped).is_negative()
}

// Returns the mean share that's checked, given the long run at each rate and that rate's weight.
pub fn mean_workload(truths: [LongRun], weights: [Int]) -> Ratio {
  var sum = ratio(0)
  for at, truth in truths { sum = sum.add(truth.checked.mul(ratio(weights[at]))) }
  sum.div(ratio(weights.sum()))
}

type Fate = good | escaped | removed

// One thing that can happen to the next piece, and the level and the count of passes after it.
data Event { chance: Ratio, is_checked: Bool, fate: Fate, next: (Int, Int) }

fn events(levels: [Level], at: Int, run: Int, rate: Ratio, overlook: Ratio) -> List<Event> {
  level = levels[at]
  unchecked = ratio(1).sub(level.check)
  good = ratio(1).sub(rate)
  noticed = ratio(1).sub(overlook)
  after_pass = if run + 1 < level.passes { (at, run + 1) } else { (level.relax else at, 0) }
  [
    Event { chance: unchecked.mul(good), is_checked: false, fate: :good, next: (at, run) },
    Event { chance: unchecked.mul(rate), is_checked: false, fate: :escaped, next: (at, run) },
    Event { chance: level.check.mul(good), is_checked: true, fate: :good, next: after_pass },
    Event {
      chance: level.check.mul(rate).mul(overlook),
      is_checked: true,
      fate: :escaped,
      next: after_pass,
    },
    Event {
      chance: level.check.mul(rate).mul(noticed),
      is_checked: true,
      fate: :removed,
      next: (level.tighten, 0),
    },
  ]
}

pub fn long_run(levels: [Level], rate: Ratio, overlook: Ratio) -> LongRun {
  var states = List<(Int, Int)>()
  for at, level in levels {
    for run in 0..level.passes { states.push((at, run)) }
  }

  // Each row says that a state is entered as often as it's left. One is redundant, and is replaced
  // by a row that makes the shares add up to 1.
  var rows = List.filled(states.size, List.filled(states.size + 1, ratio(0)))
  for from, (at, run) in states {
    rows[from][from] = rows[from][from].sub(ratio(1))
    for event in events(levels, at, run, rate, overlook) {
      to = states.find(event.next) else panic("an event leads to a state")
      rows[to][from] = rows[to][from].add(event.chance)
    }
  }

  rows[0] = List.filled(states.size + 1, ratio(1))
  shares = solve(rows)

  var checked = ratio(0), removed = ratio(0), shipped = ratio(0), escaped = ratio(0)
  var at_level = List.filled(levels.size, ratio(0))
  for state, (at, run) in states {
    at_level[at] = at_level[at].add(shares[state])
    for event in events(levels, at, run, rate, overlook) {
      share = shares[state].mul(event.chance)
      if event.is_checked { checked = checked.add(share) }
      if event.fate == :escaped { escaped = escaped.add(share) }
      if event.fate == :removed {
        removed = removed.add(share)
      } else {
        shipped = shipped.add(share)
      }
    }
  }

  LongRun { checked, removed, shipped, escaped, at_level }
}

// Gauss-Jordan elimination, on rows that each end with their right-hand side.
fn solve(take rows: List<List<Ratio>>) -> List<Ratio> {
  size = rows.size
  for column in 0..size {
    below = rows[column..].find_where(row => not row[column].top.is_zero())
      else panic("the long run is unique")
    rows.swap(column, column + below)
    pivot = rows[column].map(cell => cell.div(rows[column][column]))
    rows = rows.map(row => List.filled_by(size + 1, at => row[at].sub(row[column].mul(pivot[at]))))
    rows[column] = pivot
  }

  rows.map(row => row[size])
}
