// Words the results for a person.
import big { Nat }
import unicode { Align, format_table }
import ./counts { counts_of, nearest_count }
import ./cover { ceiling, failing_intervals }
import ./fraction { Fraction, whole }
import ./interval { Interval }
import ./plan { Assessment, Conditions, Plan }
import ./range { Range }
import ./search { Choice }
import ./study { Study }
import ./verdict { Verdict }

pub data Style { places: Size, shows_exact: Bool = false }

const fewest_default_places = 4

// With as many places as the printed limit, a figure that meets it can't be rounded up past it.
pub fn default_places(limit: Fraction) -> Size {
  decimals = limit.exact_text().trim_suffix("%").cut('.').1?.size else 0
  max(decimals, fewest_default_places)
}

// Ties go to the even digit, so that shipped and removed still add up to 100% as they're printed.
fn Style.nearest(self, share: Fraction) -> Text { share.percent(@places, :half_even) }

// Defects that reach the customer never look fewer than they are.
fn Style.upward(self, share: Fraction) -> Text { share.percent(@places, :up) }

pub fn heading(conditions: Conditions) -> Text {
  "Outgoing limit: {conditions.limit.exact_text()} of shipped pieces defective\n"
    + "Overlooked: {conditions.overlook.exact_text()} of the defects that are checked\n"
    + ceiling_line(conditions)
}

fn ceiling_line(conditions: Conditions) -> Text {
  span = conditions.cover else return ""
  rate = ceiling(span, conditions) else return ""
  "Even checking every piece meets the limit only up to a defect rate of {rate.exact_text()}.\n"
}

pub fn plan_section(title: Str, study: Study, plan: Plan, verdict: Verdict, style: Style) -> Text {
  assessment = verdict.assessment
  var paragraphs: List<Text> = [
    "\n{title}\n{"=".repeat(title.size)}\n",
    levels_table(plan, study.level_names),
    production_table(study.conditions, assessment, style),
    level_shares_table(study, assessment, style),
  ]
  if study.pieces is some(made) {
    paragraphs.push(counts_table(study.conditions, assessment, made))
  }

  if style.shows_exact { paragraphs.push(exact_figures(study.conditions, verdict)) }

  paragraphs.push(
    workload_line(assessment.workload, study.pieces, style)
      + worst_line(study.conditions, verdict, style)
      + verdict_line(plan, study.conditions, verdict)
  )
  paragraphs.join("\n")
}

pub fn search_heading(range: Range) -> Text {
  searching = "\nSearching {range.asked_for().with_noun("plan")}.\n"
  if range.left_out == 0 { return searching }
  "{searching}Left out: {range.left_out.with_noun("plan")} "
    + "that would check less after a defect is found.\n"
}

pub fn search_result(study: Study, range: Range, found: Choice?, style: Style) -> Text {
  choice = found else {
    covered = study.conditions.cover.map(span => ", and {from_to(span)}") else ""
    plan = if range.left_out == 0 { "plan" } else { "other plan" }
    return "NONE: no {plan} in the range meets the limit at every listed defect rate{covered}.\n"
  }

  plan_section(
    "The lightest acceptable plan in the range",
    study,
    choice.plan,
    choice.verdict,
    style,
  )
}

fn levels_table(plan: Plan, names: [Text]) -> Text {
  var rows: List<List<Text>> = [["Level", "Checks", "Relaxes", "If a defect is found"]]
  for at, rule in plan.ladder {
    sampling = plan.sampling[at]
    checks = if sampling.top == sampling.bottom { "all" } else { sampling.ratio() }
    relaxes = match rule.clearance {
      some(clearance) =>
        "to {names[clearance.to]} after {clearance.passes.with_noun("pass", "passes")} in a row"
      none => "never"
    }

    tightens = if rule.fallback == at { "starts again" } else { "goes to {names[rule.fallback]}" }
    rows.push([names[at], checks, relaxes, tightens])
  }

  format_table(rows, [])
}

fn production_table(conditions: Conditions, assessment: Assessment, style: Style) -> Text {
  var rows: List<List<Text>> = [
    ["Defect rate", "Checked", "Removed", "Shipped", "Escaped", "Outgoing", "Limit"],
  ]
  for at, outcome in assessment.outcomes {
    tally = outcome.tally
    rows.push([
      conditions.rates[at].defective.exact_text(),
      style.nearest(tally.share(tally.checked)),
      style.nearest(tally.share(tally.removed)),
      style.nearest(tally.share(tally.shipped)),
      style.upward(tally.share(tally.escaped)),
      tally.outgoing().map(outgoing => style.upward(outgoing)) else "n/a",
      if tally.meets(conditions.limit) { "met" } else { "OVER" },
    ])
  }

  format_table(rows, List.filled(6, Align.right))
}

fn level_shares_table(study: Study, assessment: Assessment, style: Style) -> Text {
  var rows: List<List<Text>> = [["Defect rate"]]
  for name in study.level_names { rows[0].push("Made in {name}") }
  for at, outcome in assessment.outcomes {
    var row: List<Text> = [study.conditions.rates[at].defective.exact_text()]
    for share in outcome.level_shares { row.push(style.nearest(share)) }
    rows.push(row)
  }

  format_table(rows, List.filled(rows[0].size, Align.right))
}

fn with_commas(count: Nat) -> Text { count.decimal().with_commas() }

fn counts_table(conditions: Conditions, assessment: Assessment, made: counts.Made) -> Text {
  var rows: List<List<Text>> = [["Defect rate", "Checked", "Removed", "Shipped", "Escaped"]]
  for at, outcome in assessment.outcomes {
    row = counts_of(outcome.tally, made)
    rows.push([
      conditions.rates[at].defective.exact_text(),
      with_commas(row.checked),
      with_commas(row.removed),
      with_commas(row.shipped),
      with_commas(row.escaped),
    ])
  }

  noun = if made == whole(1) { "piece" } else { "pieces" }
  "In {with_commas(made)} {noun} made:\n" + format_table(rows, List.filled(5, Align.right))
}

// These run to thousands of digits, so each has a line of its own.
fn exact_figures(conditions: Conditions, verdict: Verdict) -> Text {
  var text = ""
  for at, outcome in verdict.assessment.outcomes {
    tally = outcome.tally
    text.add("""
      Exactly, at a defect rate of {conditions.rates[at].defective.exact_text()}:
        checked   {tally.share(tally.checked).ratio()}
        removed   {tally.share(tally.removed).ratio()}
        shipped   {tally.share(tally.shipped).ratio()}
        escaped   {tally.share(tally.escaped).ratio()}
        outgoing  {tally.outgoing()?.ratio() else "n/a"}

      """)
  }

  text.add("Exact mean workload: {verdict.assessment.workload.ratio()}\n")
  if verdict.worst is some(worst) { text.add("Exact worst outgoing: {worst.outgoing.ratio()}\n") }
  text
}

fn from_to(rates: Interval) -> Text {
  "from {rates.first.exact_text()} to {rates.last.exact_text()}"
}

fn workload_line(workload: Fraction, pieces: counts.Made?, style: Style) -> Text {
  as_share = "Mean workload: {style.nearest(workload)} of pieces checked"
  made = pieces else return "{as_share}\n"
  "{as_share}, or {with_commas(nearest_count(workload, made))} in {with_commas(made)}\n"
}

fn worst_line(conditions: Conditions, verdict: Verdict, style: Style) -> Text {
  (some(span), some(worst)) = (conditions.cover, verdict.worst) else return ""
  "Worst outgoing {from_to(span)}: {style.upward(worst.outgoing)} "
    + "at a defect rate of {worst.rate.exact_text()}\n"
}

fn verdict_line(plan: Plan, conditions: Conditions, verdict: Verdict) -> Text {
  if verdict.is_accepted {
    // A plan may be over the limit between two whole ppm, so this says no more than was tested.
    covered = conditions.cover.map(span => ", and at every whole ppm {from_to(span)}") else ""
    return "ACCEPTED: it meets the limit at every listed defect rate{covered}.\n"
  }

  var failing = List<Text>()
  for at, rate in conditions.rates {
    if conditions.cover is some(span) and span.has(rate.defective) { continue }
    if not verdict.assessment.outcomes[at].tally.meets(conditions.limit) {
      failing.push(rate.defective.exact_text())
    }
  }

  if conditions.cover is some(span) {
    for interval in failing_intervals(plan, span, conditions) {
      failing.push(
        if interval.is_one_rate() { interval.first.exact_text() } else { from_to(interval) }
      )
    }
  }

  "REJECTED: it's over the limit when the defect rate is {failing.join(" or ")}.\n"
}
