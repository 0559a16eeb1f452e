// Reads the engineer's file, whose format is in README.md.
part vary

import big { Nat }
import system
import ./combinations {
  Variation, are_separate, choice_counts, product, product_never_falls, product_splits,
}
import ./counts { Made }
import ./fraction { Chance, Fraction, is_share, total, whole }
import ./interval { Interval }
import ./plan { Conditions, Plan, Rate, Sampling, slackens }
import ./range { Range, Variations, is_variant, max_plans, plan_count }
import ./share_syntax { is_written, parse_chance, reads_two_ways }
import ./switching { Clearance, Passes, Rule, max_passes }

pub data Study {
  conditions: Conditions,
  level_names: List<Text>,
  plan: Plan,
  range: Range?,  // none if the file asks for no search
  pieces: Made?,  // none if it asks for no counts
}

pub data Mistake { line: Int?, message: Text }

type Keyword = overlook | limit | rates | weights | level | vary | cover | pieces

// A line that isn't blank, without its comment. `words` are those after the keyword.
data Line { number: Int, keyword: Keyword, words: List<Str> }

fn Line.mistake(self, message: Str) -> Mistake { Mistake { line: @number, message } }

pub fn parse(text: Str) -> Study {
  // A file that's accepted means what its words say. Splitting it into words is only tested, and so
  // is which files are accepted.
  claim if succeeds {
    split_lines(text) returns lines and are_given(result.conditions, lines)
  }

  claim if succeeds {
    split_lines(text) returns lines
      and are_names(result.level_names, lines_of(lines, :level))
      and is_described(result.plan, lines_of(lines, :level), result.level_names)
  }

  claim if succeeds {
    split_lines(text) returns lines
      and is_asked_for(result.range, lines_of(lines, :vary), result.plan, result.level_names)
  }

  claim if succeeds {
    split_lines(text) returns lines and are_pieces(result.pieces, lines)
  }

  lines = split_lines(text)
  conditions = read_conditions(lines)
  level_lines = lines.filter(line => line.keyword == :level)
  level_names = read_level_names(level_lines)
  plan = read_plan(level_lines, level_names)
  pieces = optional_line(lines, :pieces).map(line => read_pieces(line))
  range = read_range(lines.filter(line => line.keyword == :vary), plan, level_names)
  Study { conditions, level_names: level_names.keys(), plan, range, pieces }
}

fn split_lines(text: Str) -> List<Line> {
  var lines = List<Line>()
  for at, line in text.lines() {
    if line.trim().chars.first_where(is_unusual_line_break) is some(found) {
      code = "U+{Int(found).hex(4).upper_ascii()}"
      fail Mistake {
        line: at + 1,
        message: "this line has an unusual line break ({code}) in it; retype it with Enter",
      }
    }

    var words = line.cut('#').0.words().list()
    if words.is_empty() { continue }

    first = words.remove(0)
    keyword = Keyword.from_name(first) else fail Mistake {
      line: at + 1,
      message: "'{first}' isn't one of {Keyword.all.map(known => known.name).join(", ")}",
    }

    lines.push(Line { number: at + 1, keyword, words })
  }

  lines
}

// Some editors start a new line at these and some don't, so there's no telling where a comment that
// has one was meant to end.
fn is_unusual_line_break(character: Char) -> Bool {
  character is '\r' | '\u{b}' | '\u{c}' | '\u{85}' | '\u{2028}' | '\u{2029}'
}

spec fn lines_of(lines: [Line], keyword: Keyword) -> [Line] {
  lines.filter(line => line.keyword == keyword)
}

fn optional_line(lines: [Line], keyword: Keyword) -> Line? {
  claim if succeeds {
    lines_of(lines, keyword).size <= 1 and result == lines_of(lines, keyword).first()
  }

  found = lines.filter(line => line.keyword == keyword)
  if found.get(1) is some(second) { fail second.mistake("'{keyword.name}' is given twice") }
  found.first()
}

fn required_line(lines: [Line], keyword: Keyword) -> Line {
  optional_line(lines, keyword) else fail missing(keyword)
}

fn missing(keyword: Keyword) -> Mistake {
  Mistake { line: none, message: "there's no '{keyword.name}' line" }
}

// Says whether these are the limit, the oversight, the rates, the weights and the span on the
// file's lines.
spec fn are_given(conditions: Conditions, lines: [Line]) -> Bool {
  lines_of(lines, :limit) is [limit]
    and is_only_value(conditions.limit, limit)
    and lines_of(lines, :overlook) is [overlook]
    and is_only_value(conditions.overlook, overlook)
    and lines_of(lines, :weights).size <= 1
    and lines_of(lines, :rates) is [rates]
    and are_listed(conditions.rates, rates, lines_of(lines, :weights).first())
    and match conditions.cover {
      some(span) => lines_of(lines, :cover) is [line] and is_span(span, line)
      none => lines_of(lines, :cover).is_empty()
    }
}

spec fn is_only_value(chance: Chance, line: Line) -> Bool {
  line.words is [word] and is_written(chance, word)
}

fn read_conditions(lines: [Line]) -> Conditions {
  claim if succeeds { are_given(result, lines) }

  Conditions {
    rates: read_rates(required_line(lines, :rates), optional_line(lines, :weights)),
    overlook: read_one_chance(required_line(lines, :overlook)),
    limit: read_one_chance(required_line(lines, :limit)),
    cover: optional_line(lines, :cover).map(line => read_cover(line)),
  }
}

spec fn is_span(span: Interval, line: Line) -> Bool {
  line.words is [word]
    and word.cut_text("..") is (first, some(last))
    and is_written(span.first, first)
    and is_written(span.last, last)
}

fn read_cover(line: Line) -> Interval {
  claim if succeeds { is_span(result, line) }

  usage = line.mistake("'cover' takes one span with no spaces in it, such as 0%..5%")
  [word] = line.words else fail usage
  (from, some(to)) = word.cut_text("..") else fail usage

  // A third point could belong to the span, as in 0%...5% for "up to 5%", or to the share .5%.
  if from.is_empty() or to.is_empty() or to.starts_with(".") { fail usage }

  (first, last) = (read_chance(line, from), read_chance(line, to))
  if not first.is_at_most(last) {
    fail line.mistake("'{word}' has to start with its lower end")
  }

  Interval { first, last }
}

// Says whether this is the number on the file's only `pieces` line, or none if it has no such line.
spec fn are_pieces(pieces: Made?, lines: [Line]) -> Bool {
  made = pieces else return lines_of(lines, :pieces).is_empty()
  lines_of(lines, :pieces) is [line] and is_only_number(made, line)
}

spec fn is_only_number(made: Made, line: Line) -> Bool {
  line.words is [word]
    and (every digit in word.bytes { '0' <= digit <= '9' })
    and made.value() == value_of_digits(word, 10)
}

fn read_pieces(line: Line) -> Made {
  claim if succeeds { is_only_number(result, line) }

  usage =
    line.mistake("'pieces' takes one whole number of 1 or more, in digits alone, such as 24000")
  [word] = line.words else fail usage
  number = Nat.parse_decimal(word, system.no_limit) else fail usage
  Made.of(number) else fail usage
}

fn read_chance(line: Line, word: Str) -> Chance {
  claim if succeeds { is_written(result, word) }

  parse_chance(word) else fail line.mistake(why_not_a_share(word))
}

fn why_not_a_share(word: Str) -> Text {
  if word.strip_suffix("ppm") is some(number) and reads_two_ways(number) {
    // The suggestion can't have three places, or it would be refused too.
    decimal = if number.ends_with("0") { number.without_trailing_zeros() } else { "{number}0" }
    return "'{word}' reads two ways; write {number.replace(".", "")}ppm if the point groups "
      + "thousands, or {decimal}ppm if it's a decimal point"
  }

  "'{word}' isn't a share from 0% to 100%, such as 0.5%, 5000ppm or 1/200"
}

fn read_one_chance(line: Line) -> Chance {
  claim if succeeds { is_only_value(result, line) }

  [word] = line.words else fail line.mistake("'{line.keyword.name}' takes one value, such as 0.5%")
  read_chance(line, word)
}

spec fn listed_weights(line: Line, weights_line: Line?) -> [Int] {
  match weights_line {
    some(given) => given.words.map(word => value_of_digits(word, 10))
    none => line.words.map(_ => 1)
  }
}

// Says whether these are the rates on the line, each with its own share of the weights.
spec fn are_listed(rates: [Rate], line: Line, weights_line: Line?) -> Bool {
  weights = listed_weights(line, weights_line)
  rates.size == line.words.size == weights.size and weights.sum() > 0 and every at, rate in rates {
    is_written(rate.defective, line.words[at]) and is_share(weights[at], weights.sum(), rate.weight)
  }
}

fn read_rates(line: Line, weights_line: Line?) -> List<Rate> {
  claim if succeeds { are_listed(result, line, weights_line) }

  count = line.words.size
  if count == 0 { fail line.mistake("'rates' needs at least one defect rate") }

  chances = line.words.map(word => read_chance(line, word))
  weights = if weights_line is some(given) {
    read_weights(given, count)
  } else {
    List.filled(count, whole(1))
  }

  prove weights.map(weight => weight.value()) == listed_weights(line, weights_line)
  weighted(chances, weights)
}

fn weighted(chances: [Chance], weights: [Nat]) -> List<Rate> {
  require chances.size == weights.size
  claim result.size == chances.size
  claim every at, rate in result {
    rate.defective == chances[at]
      and rate.weight.top == weights[at]
      and rate.weight.bottom.value() == weights.map(weight => weight.value()).sum()
  }

  sum = total(weights)
  List.filled_by(chances.size, at => Rate {
    defective: chances[at],
    weight: Fraction { top: weights[at], bottom: sum },
  })
}

fn read_weights(line: Line, count: Size) -> List<Nat> {
  claim if succeeds {
    result.size == count == line.words.size
      and every at, weight in result { weight.value() == value_of_digits(line.words[at], 10) }
  }

  if line.words.size != count {
    fail line.mistake("expected {count.with_noun("weight", "weights")}, one for each rate")
  }

  weights = line.words.map(
    word => Nat.parse_decimal(word) else fail line.mistake("'{word}' isn't a whole number")
  )
  if total(weights).is_zero() { fail line.mistake("at least one weight has to be above 0") }
  weights
}

// Says whether each level is named by its line's first word, and no two have the same name.
spec fn are_names(names: [Text], level_lines: [Line]) -> Bool {
  names.size == level_lines.size and every at, line in level_lines {
    line.words.size > 0 and line.words[0] == names[at] and not names[..at].has(names[at])
  }
}

// The set keeps the levels' order, and finds a name at once however many there are.
fn read_level_names(level_lines: [Line]) -> Set<Text> {
  claim if succeeds { are_names(result.keys(), level_lines) }

  if level_lines.is_empty() { fail missing(:level) }

  var names = Set<Text>()
  for line in level_lines {
    name = line.words.first() else fail line.mistake("a level needs a name")
    if not names.add(name) { fail line.mistake("there's already a level named '{name}'") }
  }

  names
}

fn find_level(line: Line, name: Str, names: Set<Text>) -> Size {
  claim if succeeds { result < names.size and names.keys()[result] == name }

  names.position(name) else fail line.mistake("there's no level named '{name}'")
}

type Setting = check | passes | relax | tighten

spec fn is_described(plan: Plan, level_lines: [Line], names: [Text]) -> Bool {
  plan.ladder.size == level_lines.size and every at, line in level_lines {
    is_level(plan.ladder[at], plan.sampling[at], at, line, names)
  }
}

// Says whether a level has all the settings on its line, and the defaults for those left out.
spec fn is_level(rule: Rule, check: Sampling, at: Int, line: Line, names: [Text]) -> Bool {
  (every pair in 0..line.words.size / 2 {
    any setting: Setting { says(line, pair, setting) }
  })
    and is_given(line, :check)
    and (rule.clearance is none or is_given(line, :passes))
    and (rule.clearance is none or is_given(line, :relax) or rule.clearance?.to == at + 1)
    and (is_given(line, :tighten) or rule.fallback == 0)
    and every pair in 0..line.words.size / 2, setting: Setting {
      if says(line, pair, setting) { obeys(rule, check, setting, line.words[2 * pair + 2], names) }
    }
}

spec fn obeys(rule: Rule, check: Sampling, setting: Setting, word: Str, names: [Text]) -> Bool {
  match setting {
    :check => is_sampling(check, word)
    :passes => rule.clearance is some(clearance) and clearance.passes == value_of_digits(word, 10)
    :relax => rule.clearance is some(clearance)
      and clearance.to < names.size
      and names[clearance.to] == word
    :tighten => rule.fallback < names.size and names[rule.fallback] == word
  }
}

// Says whether this pair of words, of those after the level's name, gives the setting a value.
spec fn says(line: Line, pair: Int, setting: Setting) -> Bool {
  pair >= 0 and 2 * pair + 2 < line.words.size and line.words[2 * pair + 1] == setting.name
}

spec fn is_given(line: Line, setting: Setting) -> Bool {
  any pair in 0..line.words.size / 2 { says(line, pair, setting) }
}

fn read_plan(level_lines: [Line], names: Set<Text>) -> Plan {
  claim if succeeds { is_described(result, level_lines, names.keys()) }

  var rules = List<Rule>(), sampling = List<Sampling>()
  for at, line in level_lines {
    (rule, check) = read_level(line, at, names)
    rules.push(rule)
    sampling.push(check)
  }

  Plan { ladder: rules, sampling }
}

fn read_level(line: Line, at: Size, names: Set<Text>) -> (Rule, Sampling) {
  claim if succeeds { is_level(result.0, result.1, at, line, names.keys()) }

  settings = read_settings(line)
  check = read_sampling(line, settings.get(:check) else fail line.mistake("a level needs 'check'"))
  if at == 0 and check.top != check.bottom { fail line.mistake("the first level has to check all") }

  rule = Rule {
    clearance: read_clearance(line, settings, at, names),
    fallback: read_fallback(line, settings, at, names),
  }

  (rule, check)
}

// Reads the pairs of words that follow a level's name.
fn read_settings(line: Line) -> Map<Setting, Text> {
  claim if succeeds { are_settings(result, line, line.words.size / 2) }

  var settings = Map<Setting, Text>()
  for pair in 0..line.words.size / 2 {
    invariant are_settings(settings, line, pair)

    word = line.words[2 * pair + 1]
    setting = Setting.from_name(word)
      else fail line.mistake("'{word}' isn't one of check, passes, relax, tighten")
    if settings.has(setting) { fail line.mistake("'{setting.name}' is given twice") }
    settings[setting] =
      line.words.get(2 * pair + 2) else fail line.mistake("'{setting.name}' needs a value")
  }

  settings
}

// Says whether the settings are just those of the line's first few pairs.
spec fn are_settings(settings: Map<Setting, Text>, line: Line, pairs: Int) -> Bool {
  (every pair in 0..pairs {
    any setting: Setting { says(line, pair, setting) }
  })
    and (every setting: Setting {
      if settings.has(setting) {
        any pair in 0..pairs { says(line, pair, setting) }
      }
    })
    and every pair in 0..pairs, setting: Setting {
      if says(line, pair, setting) {
        settings.get(setting) is some(word) and word == line.words[2 * pair + 2]
      }
    }
}

spec fn is_sampling(check: Sampling, word: Str) -> Bool {
  if word == "all" { check.top == check.bottom } else { is_written(check, word) }
}

fn read_sampling(line: Line, word: Str) -> Sampling {
  claim if succeeds { is_sampling(result, word) }

  if word == "all" { return Fraction(1, 1) }
  Sampling.of(read_chance(line, word)) else fail line.mistake("a level has to check some pieces")
}

type Count = Size where it >= 1

fn read_count(line: Line, word: Str) -> Count {
  claim if succeeds { result == value_of_digits(word, 10) }

  if word.parse_digits(10) is some(number) and Count.of(number) is some(count) { return count }
  if Nat.parse_decimal(word) is some(huge) and not huge.is_zero() {
    fail line.mistake("{word} is too large")
  }

  fail line.mistake("'{word}' isn't a count of 1 or more")
}

fn refuse_too_many_passes(line: Line, count: Count) {
  claim fails == (count > 1_000_000)

  if count > max_passes {
    fail line.mistake("{count} passes is more than the limit of {max_passes.with_commas()}")
  }
}

fn read_clearance(
  line: Line,
  settings: Map<Setting, Text>,
  at: Size,
  names: Set<Text>,
) -> Clearance? {
  if at == names.size - 1 {
    if settings.has(:passes) or settings.has(:relax) {
      fail line.mistake("the last level can't relax, so it takes no 'passes' or 'relax'")
    }

    return none
  }

  passes = read_count(
    line,
    settings.get(:passes) else fail line.mistake("every level but the last needs 'passes'"),
  )
  refuse_too_many_passes(line, passes)

  name = settings.get(:relax) else return Clearance { passes, to: at + 1 }
  to = find_level(line, name, names)
  if to <= at { fail line.mistake("'relax' has to name a later level") }
  Clearance { passes, to }
}

fn read_fallback(line: Line, settings: Map<Setting, Text>, at: Size, names: Set<Text>) -> Size {
  name = settings.get(:tighten) else return 0
  fallback = find_level(line, name, names)
  if fallback >= at { fail line.mistake("'tighten' has to name an earlier level") }
  fallback
}
