// Reads the engineer's file, whose format is in README.md.
import big { Nat }
import ./combinations { Variation, are_separate, is_varied }
import ./fraction { Chance, Fraction, is_share, is_written, parse_chance, total, whole }
import ./plan { Conditions, Plan, Rate, Sampling }
import ./range { Range, Variations }
import ./switching { Clearance, Passes, Rule }

pub data Study {
  conditions: Conditions,
  level_names: List<Text>,
  plan: Plan,
  range: Range?,  // none if the file asks for no search
}

pub data Mistake { line: Int?, message: Text }

type Keyword = overlook | limit | rates | weights | level | vary

// A line that isn't blank, without its comment. `words` are those after the keyword.
data Line { number: Int, keyword: Keyword, words: List<Str> }

fn Line.mistake(self, message: Str) -> Mistake { Mistake { line: @number, message } }

pub fn parse(text: Str) -> Study {
  claim if succeeds {
    split_lines(text) returns lines and are_given(result.conditions, lines)
  }

  lines = split_lines(text)
  conditions = read_conditions(lines)
  level_lines = lines.filter(line => line.keyword == :level)
  level_names = read_level_names(level_lines)
  plan = read_plan(level_lines, level_names)
  range = read_range(lines.filter(line => line.keyword == :vary), plan, level_names)
  Study { conditions, level_names, plan, range }
}

fn split_lines(text: Str) -> List<Line> {
  var lines = List<Line>()
  for at, line in text.lines() {
    words = line.cut('#').0.words().list()
    first = words.first() else continue
    keyword = Keyword.from_name(first) else fail Mistake {
      line: at + 1,
      message: "'{first}' isn't one of {Keyword.all.map(known => known.name).join(", ")}",
    }

    lines.push(Line { number: at + 1, keyword, words: copy words[1..] })
  }

  lines
}

spec fn lines_of(lines: [Line], keyword: Keyword) -> [Line] {
  lines.filter(line => line.keyword == keyword)
}

fn optional_line(lines: [Line], keyword: Keyword) -> Line? {
  claim if succeeds {
    lines_of(lines, keyword).size <= 1 and result == lines_of(lines, keyword).first()
  }

  found = lines.filter(line => line.keyword == keyword)
  if found.get(1) is some(second) { fail second.mistake("'{keyword.name}' is given twice") }
  found.first()
}

fn required_line(lines: [Line], keyword: Keyword) -> Line {
  optional_line(lines, keyword) else fail missing(keyword)
}

fn missing(keyword: Keyword) -> Mistake {
  Mistake { line: none, message: "there's no '{keyword.name}' line" }
}

// Says whether these are the limit, the oversight, the rates and the weights on the file's lines.
spec fn are_given(conditions: Conditions, lines: [Line]) -> Bool {
  lines_of(lines, :limit) is [limit]
    and is_only_value(conditions.limit, limit)
    and lines_of(lines, :overlook) is [overlook]
    and is_only_value(conditions.overlook, overlook)
    and lines_of(lines, :weights).size <= 1
    and lines_of(lines, :rates) is [rates]
    and are_listed(conditions.rates, rates, lines_of(lines, :weights).first())
}

spec fn is_only_value(chance: Chance, line: Line) -> Bool {
  line.words is [word] and is_written(chance, word)
}

fn read_conditions(lines: [Line]) -> Conditions {
  claim if succeeds { are_given(result, lines) }

  Conditions {
    rates: read_rates(required_line(lines, :rates), optional_line(lines, :weights)),
    overlook: read_one_chance(required_line(lines, :overlook)),
    limit: read_one_chance(required_line(lines, :limit)),
  }
}

fn read_chance(line: Line, word: Str) -> Chance {
  claim if succeeds { is_written(result, word) }

  parse_chance(word)
    else fail line.mistake("'{word}' isn't a share from 0% to 100%, such as 0.5%, 5000ppm or 1/200")
}

fn read_one_chance(line: Line) -> Chance {
  claim if succeeds { is_only_value(result, line) }

  [word] = line.words else fail line.mistake("'{line.keyword.name}' takes one value, such as 0.5%")
  read_chance(line, word)
}

spec fn listed_weights(line: Line, weights_line: Line?) -> [Int] {
  match weights_line {
    some(given) => given.words.map(word => value_of_digits(word, 10))
    none => line.words.map(_ => 1)
  }
}

// Says whether these are the rates on the line, each with its own share of the weights.
spec fn are_listed(rates: [Rate], line: Line, weights_line: Line?) -> Bool {
  weights = listed_weights(line, weights_line)
  rates.size == line.words.size == weights.size and weights.sum() > 0 and every at, rate in rates {
    is_written(rate.defective, line.words[at]) and is_share(weights[at], weights.sum(), rate.weight)
  }
}

fn read_rates(line: Line, weights_line: Line?) -> List<Rate> {
  claim if succeeds { are_listed(result, line, weights_line) }

  count = line.words.size
  if count == 0 { fail line.mistake("'rates' needs at least one defect rate") }

  chances = line.words.map(word => read_chance(line, word))
  weights = if weights_line is some(given) {
    read_weights(given, count)
  } else {
    List.filled(count, whole(1))
  }

  prove weights.map(weight => weight.value()) == listed_weights(line, weights_line)
  weighted(chances, weights)
}

fn weighted(chances: [Chance], weights: [Nat]) -> List<Rate> {
  require chances.size == weights.size
  claim result.size == chances.size
  claim every at, rate in result {
    rate.defective == chances[at]
      and rate.weight.top == weights[at]
      and rate.weight.bottom.value() == weights.map(weight => weight.value()).sum()
  }

  sum = total(weights)
  List.filled_by(chances.size, at => Rate {
    defective: chances[at],
    weight: Fraction { top: weights[at], bottom: sum },
  })
}

fn read_weights(line: Line, count: Size) -> List<Nat> {
  claim if succeeds {
    result.size == count == line.words.size
      and every at, weight in result { weight.value() == value_of_digits(line.words[at], 10) }
  }

  if line.words.size != count {
    fail line.mistake("expected {count.with_noun("weight", "weights")}, one for each rate")
  }

  weights = line.words.map(
    word => Nat.parse_decimal(word) else fail line.mistake("'{word}' isn't a whole number")
  )
  if total(weights).is_zero() { fail line.mistake("at least one weight has to be above 0") }
  weights
}

fn read_level_names(level_lines: [Line]) -> List<Text> {
  if level_lines.is_empty() { fail missing(:level) }

  var names = List<Text>()
  for line in level_lines {
    name = line.words.first() else fail line.mistake("a level needs a name")
    if names.has(name) { fail line.mistake("there's already a level named '{name}'") }
    names.push(name)
  }

  names
}

fn find_level(line: Line, name: Str, names: [Text]) -> Size {
  names.find(name) else fail line.mistake("there's no level named '{name}'")
}

type Setting = check | passes | relax | tighten

fn read_plan(level_lines: [Line], names: [Text]) -> Plan {
  var rules = List<Rule>(), sampling = List<Sampling>()
  for at, line in level_lines {
    settings = read_settings(line)
    check =
      read_sampling(line, settings.get(:check) else fail line.mistake("a level needs 'check'"))
    if at == 0 and check.top != check.bottom {
      fail line.mistake("the first level has to check all")
    }

    sampling.push(check)
    rules.push(Rule {
      clearance: read_clearance(line, settings, at, names),
      fallback: read_fallback(line, settings, at, names),
    })
  }

  Plan { ladder: rules, sampling }
}

// Reads the pairs of words that follow a level's name.
fn read_settings(line: Line) -> Map<Setting, Text> {
  var settings = Map<Setting, Text>()
  for pair in line.words[1..].chunks(2) {
    setting = Setting.from_name(pair[0])
      else fail line.mistake("'{pair[0]}' isn't one of check, passes, relax, tighten")
    if settings.has(setting) { fail line.mistake("'{setting.name}' is given twice") }
    settings[setting] = pair.get(1) else fail line.mistake("'{setting.name}' needs a value")
  }

  settings
}

fn read_sampling(line: Line, word: Str) -> Sampling {
  if word == "all" { return Fraction(1, 1) }
  Sampling.of(read_chance(line, word)) else fail line.mistake("a level has to check some pieces")
}

fn read_count(line: Line, word: Str) -> Passes {
  if word.parse_digits(10) is some(number) and Passes.of(number) is some(count) { return count }
  if Nat.parse_decimal(word) is some(huge) and not huge.is_zero() {
    fail line.mistake("{word} is too large")
  }

  fail line.mistake("'{word}' isn't a count of 1 or more")
}

fn read_clearance(line: Line, settings: Map<Setting, Text>, at: Size, names: [Text]) -> Clearance? {
  if at == names.size - 1 {
    if settings.has(:passes) or settings.has(:relax) {
      fail line.mistake("the last level can't relax, so it takes no 'passes' or 'relax'")
    }

    return none
  }

  passes = read_count(
    line,
    settings.get(:passes) else fail line.mistake("every level but the last needs 'passes'"),
  )
  name = settings.get(:relax) else return Clearance { passes, to: at + 1 }
  to = find_level(line, name, names)
  if to <= at { fail line.mistake("'relax' has to name a later level") }
  Clearance { passes, to }
}

fn read_fallback(line: Line, settings: Map<Setting, Text>, at: Size, names: [Text]) -> Size {
  name = settings.get(:tighten) else return 0
  fallback = find_level(line, name, names)
  if fallback >= at { fail line.mistake("'tighten' has to name an earlier level") }
  fallback
}

// Reads the lines such as "vary passes 20..200 by 10 at screening probation".
fn read_range(vary_lines: [Line], plan: Plan, names: [Text]) -> Range? {
  require names.size == plan.ladder.size

  if vary_lines.is_empty() { return none }
  Range(plan, read_variations(vary_lines.map(line => read_request(line, names)), names))
}

// What one `vary` line asks for.
data Request { line: Line, setting: Setting, spans: List<Span>, levels: List<Size> }

fn read_request(line: Line, names: [Text]) -> Request {
  usage = line.mistake("expected 'vary passes VALUES at LEVELS' or 'vary check VALUES at LEVELS'")
  at = line.words.find("at") else fail usage
  if at < 2 or at == line.words.size - 1 { fail usage }

  setting = Setting.from_name(line.words[0]) else fail usage
  if setting is :relax | :tighten { fail usage }

  levels = line.words[at + 1..].map(name => find_level(line, name, names))
  Request { line, setting, spans: read_spans(line, line.words[1..at]), levels }
}

fn read_variations(requests: [Request], names: [Text]) -> Variations {
  claim if succeeds {
    are_separate(result.passes, names.size - 1) and are_separate(result.checks, names.size)
  }

  var passes = List<Variation<Passes>>(), checks = List<Variation<Sampling>>()
  for request in requests.filter(request => request.setting == :passes) {
    invariant are_separate(passes, names.size - 1)

    if request.levels.any(level => level >= names.size - 1) {
      fail request.line.mistake("the last level has no passes to vary")
    }

    refuse_repeats(request, passes, names)
    choices = request.spans.flat_map(span => passes_in(request.line, span))
    passes.push(Variation { levels: request.levels, choices })
  }

  for request in requests.filter(request => request.setting == :check) {
    invariant are_separate(checks, names.size)

    if request.levels.has(0) {
      fail request.line.mistake("the first level has to check all")
    }

    refuse_repeats(request, checks, names)
    choices = request.spans.flat_map(span => checks_in(request.line, span))
    checks.push(Variation { levels: request.levels, choices })
  }

  Variations { passes, checks }
}

fn refuse_repeats<T>(request: Request, earlier: [Variation<T>], names: [Text]) {
  claim if succeeds {
    every level in request.levels { level < names.size and not is_varied(level, earlier) }
  }

  for at, level in request.levels {
    name = names[level]
    if request.levels[..at].has(level) or earlier.any(variation => variation.levels.has(level)) {
      fail request.line.mistake("'{request.setting.name}' is varied twice at '{name}'")
    }
  }
}

// One value, "FIRST..LAST", or "FIRST..LAST by STEP".
data Span { first: Str, last: Str?, step: Passes }

fn read_spans(line: Line, words: [Str]) -> List<Span> {
  var spans = List<Span>(), at = 0
  while at < words.size {
    (first, last) = words[at].cut_text("..")
    if last is not none and words.get(at + 1) == "by" {
      step = read_count(line, words.get(at + 2) else fail line.mistake("'by' needs a value"))
      spans.push(Span { first, last, step })
      at += 3
    } else {
      spans.push(Span { first, last, step: 1 })
      at += 1
    }
  }

  spans
}

fn passes_in(line: Line, span: Span) -> List<Passes> {
  counts(line, read_count(line, span.first), read_count(line, span.last else span.first), span.step)
}

fn checks_in(line: Line, span: Span) -> List<Sampling> {
  last = span.last else return [read_sampling(line, span.first)]
  (some(from), some(to)) = (span.first.strip_prefix("1/"), last.strip_prefix("1/"))
    else fail line.mistake("a range of checks is written like 1/2..1/20")
  counts(line, read_count(line, from), read_count(line, to), span.step)
    .map(one_in => Sampling(Fraction(1, one_in)))
}

fn counts(line: Line, first: Passes, last: Passes, step: Passes) -> List<Passes> {
  if last < first {
    fail line.mistake("a range has to count upward, but {last} is below {first}")
  }

  List.filled_by((last - first) / step + 1, taken => Passes(first + taken * step))
}
