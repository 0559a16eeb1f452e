// Finds an acceptable plan among many, while judging few of them.
import parallel
import ./best { Best, is_best }
import ./fraction { Chance }
import ./plan { Conditions, assess }
import ./range { Position, Range }
import ./solver { Solver }
import ./verdict { is_acceptable, is_covered_rate, is_over, judge }

// `floor` is at most the workload of the plan at this position. It's an estimate's whole units at
// first, since there may be millions of contenders, and a Fraction among near ties.
pub data Contender<T> { at: Position, floor: T }

// The contenders in a batch share a ladder, and so the work of solving it. Batches are worked on in
// parallel.
pub type Batch<T> = List<Contender<T>>

spec fn is_contending<T: Copy + Equal>(contender: Contender<T>, batches: [Batch<T>]) -> Bool {
  any batch in batches { batch.has(contender) }
}

spec fn is_ruled_out(at: Position, range: Range, conditions: Conditions) -> Bool {
  if range.has_position(at) { not is_acceptable(range.plan(at), conditions) }
}

// Judges the contenders from the lowest floor up, and takes out the first that's acceptable. Those
// that it finds unacceptable on the way are taken out too.
//
// Finding each plan's worst rate would be slow. But the rate at which one plan fails also rules out
// most of the plans like it, so this takes few rounds.
pub fn take_acceptable<T: Copy + Equal>(
  edit batches: List<Batch<T>>,
  is_below: fn(T, T) -> Bool,
  range: Range,
  conditions: Conditions,
) -> Best? {
  claim match result {
    some(found) => is_best(found, range, conditions)
    none => every batch in batches { batch.is_empty() }
  }

  claim every batch in batches, contender in batch { is_contending(contender, old batches) }
  claim every batch in old batches, contender in batch {
    is_contending(contender, batches)
      or is_ruled_out(contender.at, range, conditions)
      or result?.at == contender.at
  }

  loop {
    invariant every batch in batches, contender in batch { is_contending(contender, old batches) }
    invariant every batch in old batches, contender in batch {
      is_contending(contender, batches) or is_ruled_out(contender.at, range, conditions)
    }

    at = try take_lowest(edit batches, is_below)
    plan = range.plan(at)
    verdict = judge(plan, assess(plan, conditions), conditions)
    if verdict.is_accepted { return Best { at, verdict } }

    if verdict.worst is some(worst) { rule_out(edit batches, worst.rate, range, conditions) }
  }
}

fn take_lowest<T: Copy + Equal>(
  edit batches: List<Batch<T>>,
  is_below: fn(T, T) -> Bool,
) -> Position? {
  claim if result is none {
    every batch in batches { batch.is_empty() }
  }

  claim every batch in batches, contender in batch { is_contending(contender, old batches) }
  claim every batch in old batches, contender in batch {
    is_contending(contender, batches) or result == contender.at
  }

  (outer, inner) = try find_lowest(batches, is_below)
  batches[outer].remove(inner).at
}

// Of equal floors, this finds the first.
fn find_lowest<T>(batches: [Batch<T>], is_below: fn(T, T) -> Bool) -> (Size, Size)? {
  claim if result is none {
    every batch in batches { batch.is_empty() }
  }

  var lowest: (Size, Size)? = none
  for outer, batch in batches {
    for inner, contender in batch {
      if lowest is some((at_outer, at_inner))
          and not is_below(contender.floor, batches[at_outer][at_inner].floor) {
        continue
      }

      lowest = (outer, inner)
    }
  }

  lowest
}

// Drops the contenders that are over the limit at one covered rate.
fn rule_out<T: Copy + Equal>(
  edit batches: List<Batch<T>>,
  rate: Chance,
  range: Range,
  conditions: Conditions,
) {
  proved require is_covered_rate(rate, conditions)
  claim every batch in batches, contender in batch { is_contending(contender, old batches) }
  claim every batch in old batches, contender in batch {
    is_contending(contender, batches) or is_ruled_out(contender.at, range, conditions)
  }

  batches =
    without_empty(parallel.map(batches, batch => those_meeting(rate, batch, range, conditions)))
}

fn those_meeting<T: Copy + Equal>(
  rate: Chance,
  batch: Batch<T>,
  range: Range,
  conditions: Conditions,
) -> Batch<T> {
  require every contender in batch { contender.at.row == batch[0].at.row }
  proved require is_covered_rate(rate, conditions)
  claim every contender in result { batch.has(contender) }
  claim every contender in batch {
    result.has(contender) or is_ruled_out(contender.at, range, conditions)
  }

  first = batch.first() else return []
  ladder = range.ladders[first.at.row]
  var solver = Solver.quickest(ladder, rate, conditions.overlook, batch.size)
  var kept = Batch<T>()
  for contender in batch {
    invariant solver.serves(ladder, rate, conditions.overlook)

    if not is_over(range.plan(contender.at), edit solver, conditions) { kept.push(contender) }
  }

  kept
}

// Empty batches would leave some cores idle.
pub fn without_empty<T: Copy + Equal>(take batches: List<Batch<T>>) -> List<Batch<T>> {
  claim every batch in result { (old batches).has(batch) }
  claim every batch in old batches { batch.is_empty() or result.has(batch) }

  batches.retain(batch => not batch.is_empty())
  batches
}

pub fn positions_in<T: Copy + Equal>(batches: [Batch<T>]) -> List<Position> {
  claim every at in result {
    any batch in batches, contender in batch { contender.at == at }
  }

  claim every batch in batches, contender in batch { result.has(contender.at) }

  batches.flat_map(batch => batch.map(contender => contender.at))
}
