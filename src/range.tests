// Lists the plans that the range has, in the order that settles ties.
pub fn plans_in(range: Range) -> List<Plan> {
  range.ladders.flat_map(ladder => range.samplings.map(sampling => Plan { ladder, sampling }))
}
