import ./model
import ./share_syntax { parse_chance }
import ./study

type Made = Int where 1 <= it <= 400

test "shipped and removed add up to 100% as they're printed" (
  made: Made,
  removed: u8,
  is_coarse: Bool,
) {
  style = Style { places: if is_coarse { 0 } else { 1 } }
  lost = Int(removed) % (made + 1)
  units = [lost, made - lost].map(pieces => {
    style.nearest(Fraction(pieces, made)).replace(".", "").trim_suffix("%").to_int()
      else panic("digits")
  })

  expect units.sum() == if is_coarse { 100 } else { 1000 }
}

test "a tie is rounded down on one side and up on the other" {
  style = Style { places: 0 }
  expect style.nearest(Fraction(1, 8)) == "12%" and style.nearest(Fraction(7, 8)) == "88%"
}

test "the default places are those of the printed limit, and at least four" {
  (limit, places) = each(
    ("100%", 4),
    ("0.25%", 4),
    ("50ppm", 4),
    ("3.4ppm", 5),
    ("3.4000ppm", 5),
    ("1/1024", 8),
    ("1/3000000000", 4),
    ("0.{"0".repeat(299)}1%", 300),
  )
  expect default_places(parse_chance(limit) else panic("a share")) == places
}

fn printed_levels(level_lines: Str) -> Text {
  given = study.parse("overlook 0%\nlimit 1%\nrates 1%\n{level_lines}")
  levels_table(given.plan, given.level_names)
}

test "each level is printed with its own checks, passes and moves" {
  level_lines = """
    level full      check all  passes 1200 relax spot
    level probation check 30%  passes 1    relax skim
    level spot      check 1/10 passes 45   tighten probation
    level skim      check 2%               tighten spot
    """
  expect printed_levels(level_lines) == """
    Level      Checks  Relaxes                              If a defect is found
    full       all     to spot after 1,200 passes in a row  starts again
    probation  3/10    to skim after 1 pass in a row        goes to full
    spot       1/10    to skim after 45 passes in a row     goes to probation
    skim       1/50    never                                goes to spot

    """
}

fn level_number(name: Str) -> Int { name.trim_prefix("L").to_int() else panic("a level's name") }

// Reads a row of the table, as the engineer would who copies it to the line.
fn copied_level(row: Str, at: Int) -> model.Level {
  words = row.words().list()
  expect level_number(words[0]) == at
  (top, bottom) = words[1].replace("all", "1/1").cut('/')
  relaxes = words[2] != "never"
  model.Level {
    check: model.ratio(top.to_int() else panic("a top"), bottom?.to_int() else panic("a bottom")),
    passes: if relaxes { words[5].to_int() else panic("a count") } else { 1 },
    relax: if relaxes { level_number(words[3]) } else { none },
    tighten: if row.ends_with("starts again") { at } else { level_number(words[words.size - 1]) },
  }
}

test "a plan that's copied from the printed table is the plan in the file" (
  drawn: model.DrawnLevels,
) {
  levels = model.levels_for_file(drawn)
  table_text = printed_levels(model.level_lines(levels))
  rows = table_text.lines()[1..]
  expect List.filled_by(rows.size, at => copied_level(rows[at], at)) == levels
}
