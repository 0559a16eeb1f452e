// Reads the lines such as "vary passes 20..200 by 10 at screening probation".
part of study

// What one `vary` line asks for.
data Request { line: read Line, setting: Setting, sweeps: List<Sweep>, levels: List<Size> }

// Some values to try. `values` is one value or "FIRST..LAST", which may be followed by "by STEP".
data Sweep { values: Str, step: Str? }

// The counts that a sweep stands for, which may be far too many to list.
data Progression { first: Count, last: Count, step: Count } where first <= last

// Says whether the range has just the plans that these lines ask for, less those that slacken.
spec fn is_asked_for(range: Range?, vary_lines: [Line], described: Plan, names: [Text]) -> Bool {
  searched = range else return vary_lines.size == 0
  any requests: List<Request>, variations: Variations {
    requests.size == vary_lines.size
      and (every at, request in requests { is_request(request, vary_lines[at], names) })
      and are_requested(variations, requests)
      and every plan: Plan {
        searched.has(plan) == (is_variant(plan, described, variations) and not slackens(plan))
      }
  }
}

// Says whether the request accounts for every word on the line.
spec fn is_request(request: Request, line: Line, names: [Text]) -> Bool {
  at = line.words.size - request.levels.size - 1
  at >= 2
    and request.setting is :passes | :check
    and line.words[0] == request.setting.name
    and line.words[1..at] == request.sweeps.flat_map(sweep => words_of(sweep))
    and line.words[at] == "at"
    and every place, level in request.levels {
      level < names.size and names[level] == line.words[at + 1 + place]
    }
}

spec fn words_of(sweep: Sweep) -> [Str] {
  if sweep.step is some(step) { [sweep.values, "by", step] } else { [sweep.values] }
}

// Says whether each request has a variation, with its levels and just its values.
spec fn are_requested(variations: Variations, requests: [Request]) -> Bool {
  for_passes = requests.filter(request => request.setting == :passes)
  for_checks = requests.filter(request => request.setting == :check)
  variations.passes.size == for_passes.size
    and variations.checks.size == for_checks.size
    and (every at, variation in variations.passes { are_passes_of(variation, for_passes[at]) })
    and every at, variation in variations.checks { are_checks_of(variation, for_checks[at]) }
}

spec fn are_passes_of(variation: Variation<Passes>, request: Request) -> Bool {
  variation.levels == request.levels and every count: Count {
    is_among(count, variation.choices) == any sweep in request.sweeps { has_count(sweep, count) }
  }
}

spec fn is_among(count: Int, choices: [Passes]) -> Bool {
  any choice in choices { choice == count }
}

spec fn are_checks_of(variation: Variation<Sampling>, request: Request) -> Bool {
  variation.levels == request.levels
    and (every check in variation.choices {
      any sweep in request.sweeps { has_check(sweep, check) }
    })
    and every sweep in request.sweeps { has_every_check(sweep, variation.choices) }
}

spec fn has_count(sweep: Sweep, count: Int) -> Bool {
  (first, last) = sweep.values.cut_text("..")
  is_between(count, first, last else first, sweep.step)
}

spec fn has_check(sweep: Sweep, check: Sampling) -> Bool {
  if sweep.values.cut_text("..").1 is none { return is_sampling(check, sweep.values) }
  check.top.value() == 1 and has_one_in(sweep, check.bottom.value())
}

// Says whether every value of the sweep is among the checks.
spec fn has_every_check(sweep: Sweep, checks: [Sampling]) -> Bool {
  if sweep.values.cut_text("..").1 is none {
    return any check in checks { is_sampling(check, sweep.values) }
  }

  every one_in: Count {
    if has_one_in(sweep, one_in) {
      any check in checks { check.top.value() == 1 and check.bottom.value() == one_in }
    }
  }
}

spec fn has_one_in(sweep: Sweep, one_in: Int) -> Bool {
  (first, last) = sweep.values.cut_text("..")
  first.strip_prefix("1/") is some(from)
    and last?.strip_prefix("1/") is some(to)
    and is_between(one_in, from, to, sweep.step)
}

spec fn is_between(count: Int, first: [u8], last: [u8], step: Str?) -> Bool {
  low = value_of_digits(first, 10)
  stride = if step is some(digits) { value_of_digits(digits, 10) } else { 1 }
  low <= count <= value_of_digits(last, 10) and stride > 0 and (count - low) % stride == 0
}

fn read_range(vary_lines: [Line], plan: Plan, names: Set<Text>) -> Range? {
  require names.size == plan.ladder.size
  claim if succeeds { is_asked_for(result, vary_lines, plan, names.keys()) }

  if vary_lines.is_empty() { return none }

  requests = vary_lines.map(line => read_request(line, names))
  Range(plan, read_variations(requests, names))
}

fn read_request(line: Line, names: Set<Text>) -> Request {
  claim if succeeds { is_request(result, line, names.keys()) }

  usage = line.mistake("expected 'vary passes VALUES at LEVELS' or 'vary check VALUES at LEVELS'")
  at = line.words.find("at") else fail usage
  if at < 2 or at == line.words.size - 1 { fail usage }

  setting = Setting.from_name(line.words[0]) else fail usage
  if setting is :relax | :tighten { fail usage }

  levels = line.words[at + 1..].map(name => find_level(line, name, names))
  Request { line, setting, sweeps: read_sweeps(line, line.words[1..at]), levels }
}

fn read_sweeps(line: Line, words: [Str]) -> List<Sweep> {
  claim if succeeds { words == result.flat_map(sweep => words_of(sweep)) }

  var sweeps = List<Sweep>(), at = 0
  while at < words.size {
    values = words[at]
    if values.contains("..") and words.get(at + 1) == "by" {
      step = words.get(at + 2) else fail line.mistake("'by' needs a value")
      sweeps.push(Sweep { values, step })
      at += 3
    } else {
      sweeps.push(Sweep { values, step: none })
      at += 1
    }
  }

  sweeps
}

fn read_variations(take requests: List<Request>, names: Set<Text>) -> Variations {
  claim if succeeds { are_requested(result, old requests) }
  claim if succeeds {
    are_separate(result.passes, names.size - 1) and are_separate(result.checks, names.size)
  }

  claim if succeeds { plan_count(result) <= max_plans }

  (for_passes, for_checks) = by_setting(requests)

  // No value is listed until the range is known to be small enough.
  value_counts = count_values(for_passes, names) + count_values(for_checks, names)
  refuse_too_many_plans(value_counts)

  variations = Variations {
    passes: for_passes.map(request => passes_for(request)),
    checks: for_checks.map(request => checks_for(request)),
  }

  // So the number that was tested is the number of plans that are searched.
  prove exact(value_counts) == choice_counts(variations.passes) + choice_counts(variations.checks)
  prove plan_count(variations) == product(exact(value_counts)) by {
    product_splits(choice_counts(variations.passes), choice_counts(variations.checks))
  }

  variations
}

// This moves the requests, since `filter` would copy all their sweeps.
fn by_setting(take requests: List<Request>) -> (List<Request>, List<Request>) {
  claim result.0 == (old requests).filter(request => request.setting == :passes)
  claim result.1 == (old requests).filter(request => request.setting == :check)

  var for_passes = List<Request>(), for_checks = List<Request>()
  for request in take requests {
    if request.setting == :passes {
      for_passes.push(request)
    } else if request.setting == :check {
      for_checks.push(request)
    }
  }

  (for_passes, for_checks)
}

// How many values a line has. An Int might not hold it.
type ValueCount = i128 where it >= 1

spec fn exact(counts: [ValueCount]) -> [Int] { counts.map(count => count) }

// Refuses any mistake in the lines that vary one setting, and returns how many values each has.
fn count_values(requests: [Request], names: Set<Text>) -> List<ValueCount> {
  claim if succeeds {
    result.size == requests.size
      and every at, request in requests { result[at] == size_of(request) }
  }

  claim if succeeds {
    every at, request in requests {
      every level in request.levels {
        level < names.size - Int(request.setting == :passes)
          and not is_in_any(level, requests[..at])
      }
    }
  }

  var counts = List<ValueCount>(), varied = Set<Size>()
  for at, request in requests {
    invariant every level: Size { varied.has(level) == is_in_any(level, requests[..at]) }

    if request.setting == :passes and request.levels.any(level => level >= names.size - 1) {
      fail request.line.mistake("the last level has no passes to vary")
    }

    if request.setting == :check and request.levels.has(0) {
      fail request.line.mistake("the first level has to check all")
    }

    mark_as_varied(request, edit varied, names)
    counts.push(value_count(request))
  }

  counts
}

spec fn is_in_any(level: Size, requests: [Request]) -> Bool {
  any request in requests { request.levels.has(level) }
}

fn mark_as_varied(request: Request, edit varied: Set<Size>, names: Set<Text>) {
  claim if succeeds {
    every level in request.levels { level < names.size and not (old varied).has(level) }
  }

  claim if succeeds {
    every level: Size {
      varied.has(level) == ((old varied).has(level) or request.levels.has(level))
    }
  }

  for level in request.levels {
    name = names.key_at(level)
    if not varied.add(level) {
      fail request.line.mistake("'{request.setting.name}' is varied twice at '{name}'")
    }
  }
}

spec fn size_of(request: Request) -> Int {
  request.sweeps.sum(sweep => sweep_size(sweep, request.setting))
}

spec fn sweep_size(sweep: Sweep, setting: Setting) -> Int {
  (first, some(last)) = sweep.values.cut_text("..") else return 1
  if setting == :passes { return size_between(first, last, sweep.step) }
  size_between(first.strip_prefix("1/") else "", last.strip_prefix("1/") else "", sweep.step)
}

spec fn size_between(first: [u8], last: [u8], step: Str?) -> Int {
  stride = if step is some(digits) { value_of_digits(digits, 10) } else { 1 }
  if stride > 0 {
    (value_of_digits(last, 10) - value_of_digits(first, 10)) / stride + 1
  } else {
    0
  }
}

fn value_count(request: Request) -> ValueCount {
  claim if succeeds { result == size_of(request) }

  var count: i128 = 0
  for sweep in request.sweeps {
    count += if request.setting == :passes {
      passes_in(request.line, sweep).size()
    } else {
      checks_in(request.line, sweep).size()
    }
  }

  count
}

fn refuse_too_many_plans(value_counts: [ValueCount]) {
  claim fails == (product(exact(value_counts)) > 10_000_000)

  var plans: i128 = 1
  for at, count in value_counts {
    invariant plans == product(exact(value_counts)[..at]) and 1 <= plans <= max_plans

    if count > max_plans / plans {
      proof product_never_falls(exact(value_counts), at + 1)
      fail Mistake {
        line: none,
        message: "the range has more than {max_plans.with_commas()} plans; "
          + "try fewer values, with a step as in '10..500 by 10'",
      }
    }

    plans *= count
  }
}

fn passes_for(request: Request) -> Variation<Passes> {
  claim if succeeds { are_passes_of(result, request) }
  claim if succeeds and request.setting == :passes { result.choices.size == size_of(request) }

  var choices = List<Passes>()
  for sweep in request.sweeps {
    choices.append(passes_in(request.line, sweep).list().map(count => Passes(count)))
  }

  Variation { levels: request.levels, choices }
}

fn checks_for(request: Request) -> Variation<Sampling> {
  claim if succeeds { are_checks_of(result, request) }
  claim if succeeds and request.setting == :check { result.choices.size == size_of(request) }

  var choices = List<Sampling>()
  for sweep in request.sweeps { choices.append(checks_in(request.line, sweep).list()) }

  Variation { levels: request.levels, choices }
}

fn passes_in(line: Line, sweep: Sweep) -> Progression {
  claim if succeeds {
    every count: Count { result.has(count) == has_count(sweep, count) }
  }

  claim if succeeds { result.size() == sweep_size(sweep, :passes) }
  claim if succeeds {
    every count: Count {
      if has_count(sweep, count) { count <= 1_000_000 }
    }
  }

  (first, last) = sweep.values.cut_text("..")
  counts = read_progression(line, first, last else first, sweep.step)
  refuse_too_many_passes(line, counts.highest())
  counts
}

// One share, or one piece in each of some counts.
type Checks = share(Sampling) | one_in(Progression)

fn checks_in(line: Line, sweep: Sweep) -> Checks {
  claim if succeeds {
    if result.list() returns checks {
      has_every_check(sweep, checks) and every check in checks { has_check(sweep, check) }
    }
  }

  claim if succeeds { result.size() == sweep_size(sweep, :check) }

  (first, some(last)) =
    sweep.values.cut_text("..") else return :share(read_sampling(line, sweep.values))
  (some(from), some(to)) = (first.strip_prefix("1/"), last.strip_prefix("1/"))
    else fail line.mistake("a range of checks is written like 1/2..1/20")
  :one_in(read_progression(line, from, to, sweep.step))
}

fn Checks.size(self) -> Count {
  match self {
    :share(_) => 1
    :one_in(counts) => counts.size()
  }
}

fn Checks.list(self) -> List<Sampling> {
  match self {
    :share(check) => [check]
    :one_in(counts) => counts.list().map(one_in => Sampling(Fraction(1, one_in)))
  }
}

fn read_progression(line: Line, from: Str, to: Str, step: Str?) -> Progression {
  claim if succeeds {
    every count: Count { result.has(count) == is_between(count, from, to, step) }
  }

  claim if succeeds { result.size() == size_between(from, to, step) }

  first = read_count(line, from)
  last = read_count(line, to)
  if last < first {
    fail line.mistake("a range has to count upward, but {last} is below {first}")
  }

  Progression { first, last, step: read_count(line, step else "1") }
}

spec fn Progression.has(self, count: Int) -> Bool {
  @first <= count <= @last and (count - @first) % @step == 0
}

fn Progression.size(self) -> Count { (@last - @first) / @step + 1 }

// This is below `last` if the steps don't land on that.
fn Progression.highest(self) -> Count {
  claim @has(result) and every count: Count {
    if @has(count) { count <= result }
  }

  @first + (@size() - 1) * @step
}

fn Progression.list(self) -> List<Count> {
  claim every count: Count { result.has(count) == @has(count) }
  claim result.size == @size()

  listed = List.filled_by(@size(), taken => Count(@first + taken * @step))
  prove every count in @first..=@last {
    if (count - @first) % @step == 0 {
      (count - @first) / @step < listed.size and listed[(count - @first) / @step] == count
    }
  }

  listed
}
