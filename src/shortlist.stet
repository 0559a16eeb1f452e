// Narrows a range to the few plans that may be the lightest acceptable one.
import parallel
import ./best { Best, are_left, is_best }
import ./contenders { Batch, Contender, positions_in, take_acceptable }
import ./estimate { cutoff_for, estimate_each, is_estimate }
import ./plan { Conditions }
import ./range { Position, Range }
import ./verdict { is_acceptable }

// An acceptable plan, and the others that may be as light.
pub data Shortlist { best: Best, left: List<Position> }

// Returns none if no plan in the range is acceptable.
pub fn shortlist(range: Range, conditions: Conditions) -> Shortlist? {
  claim match result {
    some(found) =>
      is_best(found.best, range, conditions) and are_left(found.left, found.best, range, conditions)
    none => every at: Position {
      if range.has_position(at) { not is_acceptable(range.plan(at), conditions) }
    }
  }

  var batches = parallel.filled_by(range.ladders.size, row => estimated(row, range, conditions))
  prove every batch in batches, contender in batch { is_estimated(contender, range, conditions) }
  prove every at: Position {
    if range.has_position(at) and is_acceptable(range.plan(at), conditions) {
      any contender in batches[at.row] { contender.at == at }
    }
  }

  best = try take_acceptable(edit batches, (units, other) => units < other, range, conditions)
  cutoff = cutoff_for(best.workload(), conditions)
  for edit batch in batches { batch.retain(contender => contender.floor <= cutoff) }
  Shortlist { best, left: positions_in(batches) }
}

spec fn is_estimated(contender: Contender<Int>, range: Range, conditions: Conditions) -> Bool {
  range.has_position(contender.at)
    and is_estimate(contender.floor, range.plan(contender.at), conditions)
}

// Returns those of one ladder's plans that meet the limit at every listed rate.
fn estimated(row: Size, range: Range, conditions: Conditions) -> Batch<Int> {
  require row < range.ladders.size
  claim every contender in result { is_estimated(contender, range, conditions) }
  claim every at: Position {
    if at.row == row and range.has_position(at) and is_acceptable(range.plan(at), conditions) {
      any contender in result { contender.at == at }
    }
  }

  estimates = estimate_each(range.ladders[row], range.samplings, conditions)

  // There may be millions of batches, so none has room to spare.
  var batch = Batch<Int>()
  batch.reserve_exact(estimates.count(estimate => estimate is not none))
  for column, estimate in estimates {
    if estimate is some(floor) {
      batch.push(Contender { at: Position { row, column }, floor })
    }
  }

  batch
}
