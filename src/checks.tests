fn date(text: Str) -> time.Date { time.Date.parse(text) else panic("that's a date") }

fn case_with(
  opened: Str = "2027-01-01",
  days: rulebook.Days = 30,
  limit: rulebook.ByteLimit = 999,
) -> Case {
  reason = rulebook.Reason { title: "Not received", response_days: days, sections: ["A", "B"] }
  Case {
    dispute: Dispute { id: "D1", network: "red", reason_code: "1", opened: date(opened) },
    rules: Requirements { reason, max_bytes: limit },
  }
}

const complete = "## A\né\n## B\né\n"  // This is 14 characters, and 16 bytes.

test "the limit counts bytes, and a letter may reach it" {
  today = date("2027-01-02")
  expect case_with(limit: 16).problems(complete, Map(), today) == []
  expect case_with(limit: 15).problems(complete, Map(), today) == [:oversized(16, 15)]
}

table Period  | opened: Str  | days: rulebook.Days | last_day: Str | next_day: Str {
  same_day    | "2027-01-01" | 0                   | "2027-01-01"  | "2027-01-02"
  to_sunday   | "2027-01-01" | 30                  | "2027-01-31"  | "2027-02-01"
  new_year    | "2026-12-20" | 20                  | "2027-01-09"  | "2027-01-10"
  leap_year   | "2028-02-20" | 10                  | "2028-03-01"  | "2028-03-02"
  common_year | "2027-02-20" | 10                  | "2027-03-02"  | "2027-03-03"
}

test "the deadline is counted in calendar days, and its last day counts" {
  period = each(Period.all)
  case = case_with(period.opened, period.days)
  expect case.problems(complete, Map(), date(period.last_day)) == []
  expect case.problems(complete, Map(), date(period.next_day)) == [:late(date(period.last_day))]
}

test "a deadline or an opening date far in the future isn't late" {
  expect case_with(days: Int.max_value()).problems(complete, Map(), date("9999-12-31")) == []
  expect case_with("9999-12-31").problems(complete, Map(), date("2027-01-01")) == []
}

test "every problem is listed at once" {
  expect case_with(limit: 4)
      .problems("## B\n", Map(), date("2027-03-01"))
      .map(found => found.message())
    == [
      `the section "## A" is missing`,
      `the section "## B" is empty`,
      "the letter is 5 bytes, and the network's limit is 4",
      "the response deadline was 2027-01-31",
    ]
}

table Line        | text: Str        | heads: Str? | is_body: Bool {
  heading_a       | "## A"           | "A"         | false
  heading_b       | "## B "          | "B"         | false
  heading_extra   | "## Extra"       | "Extra"     | false
  no_title        | "## \t\u{a0}"    | ""          | false
  prose           | "A"              | none        | true
  blank           | ""               | none        | false
  invisible       | " \u{200b}"      | none        | false
  sign_off        | "Sincerely,"     | none        | false
  signed          | "Sincerely, Ann" | none        | false
  quoted_sign_off | "> Sincerely,"   | none        | true
}

test "the sections' problems and their record match a simple model" (
  lines: List<Line>,
  uses_crlf: Bool,
) {
  var sections = List<(Str, Bool)>(), is_in_section = false
  for line in lines {
    if line.heads is some(title) {
      sections.push((title, false))
      is_in_section = true
    }

    if line is :sign_off | :signed { is_in_section = false }
    if line.is_body and is_in_section { sections[sections.size - 1].1 = true }
  }

  var expected = List<Problem>()
  for title in ["A", "B"] {
    if sections.has((title, false)) {
      expected.push(:empty_section(title))
    } else if not sections.has((title, true)) {
      expected.push(:missing_section(title))
    }
  }

  text = lines.map(line => line.text).join(if uses_crlf { "\r\n" } else { "\n" })
  expect case_with(limit: Int.max_value()).problems(text, Map(), date("2027-01-02")) == expected

  var supplied = List<Text>()
  for (title, has_body) in sections {
    if has_body and title != "" { supplied.push_unique(title) }
  }

  expect letter.filled_sections(text.lines()) == supplied
}

test "each cited exhibit counts once toward the limit, and no other does" {
  text = "{complete}Exhibit: a\nExhibit: a\n"  // This is 38 bytes.
  today = date("2027-01-02")
  expect case_with(limit: 43).problems(text, Map.of_pairs([("a", 5)]), today) == []
  expect case_with(limit: 42).problems(text, Map.of_pairs([("a", 5), ("b", 9)]), today)
    == [:uncited_exhibit("b"), :oversized_with_exhibits(43, 42)]
  expect case_with(limit: 37).problems(text, Map.of_pairs([("a", 0)]), today)
    == [:empty_exhibit("a"), :oversized(38, 37)]
}

test "exhibits whose sizes overflow an Int are too large" {
  names = List.filled_by(256, number => "{number}")
  text = complete + names.map(name => "Exhibit: {name}\n").join("")
  sizes: Sizes = Map.of(names, name => (name, Size(1 << 56)))
  expect case_with(limit: Int.max_value()).problems(text, sizes, date("2027-01-02"))
    == [:oversized_with_exhibits((i128(1) << 64) + text.size, Int.max_value())]
}

test "uncited exhibits are listed in byte order, even if a name isn't UTF-8" {
  names: [Text] = ["Z", "a10", "a9", system.decode_file_name([0x80]), "é", "\u{ff5e}", "👍"]
  sizes: Sizes = Map.of(names.reversed(), name => (name, Size(0)))
  expect case_with().problems(complete, sizes, date("2027-01-02"))
    == names.map(name => Problem.uncited_exhibit(name))
}

table Part      | text: Str          | heads: Str? | cites: Str? {
  heading_a     | "## A"             | "A"         | none
  heading_b     | "## B"             | "B"         | none
  heading_extra | "## Extra"         | "Extra"     | none
  prose         | " Exhibit: x"      | none        | none
  sign_off      | "Sincerely,"       | none        | none
  bare_mark     | "Exhibit: "        | none        | none
  cite_x        | "Exhibit:x"        | none        | "x"
  cite_y        | "Exhibit: y\u{a0}" | none        | "y"
  cite_capital  | "Exhibit: Y"       | none        | "Y"
}

// Each of x, y and Y has a size, or isn't in the folder.
type FewBytes = Int where 0 <= it <= 3

test "the exhibits' problems match a simple model" (
  parts: List<Part>,
  needs: (Bool, Bool),
  folder: (FewBytes?, FewBytes?, FewBytes?),
  room: FewBytes,
) {
  var sections = List<(Str, Bool)>(), with_citation = Set<Text>(), cited = List<Text>()
  var current: Str? = none
  for part in parts {
    if part.heads is some(title) {
      sections.push((title, false))
      current = title
    }

    if part is :sign_off { current = none }
    if part is :prose and current is not none { sections[sections.size - 1].1 = true }
    if part.cites is some(name) {
      cited.push_unique(name)
      if current is some(title) { with_citation.add(title) }
    }
  }

  var expected = List<Problem>()
  for title in ["A", "B"] {
    if sections.has((title, false)) {
      expected.push(:empty_section(title))
    } else if not sections.has((title, true)) {
      expected.push(:missing_section(title))
    }
  }

  text = parts.map(part => part.text).join("\n")
  limit = text.size + room + 1
  var case = case_with(limit: limit)
  for (title, is_needed) in [("A", needs.0), ("B", needs.1)] {
    if not is_needed { continue }
    case.rules.reason.needs_exhibit.insert(0, title)
    is_there = sections.any(section => section.0 == title)
    if is_there and not with_citation.has(title) { expected.push(:no_citation(title)) }
  }

  var sizes: Sizes = Map(), total = text.size
  for (name, size) in [("x", folder.0), ("y", folder.1), ("Y", folder.2)] {
    if size is some(bytes) { sizes[name] = bytes }
  }

  for name in cited {
    if not sizes.has(name) { expected.push(:missing_exhibit(name)) }
    if sizes.get(name) == 0 { expected.push(:empty_exhibit(name)) }
    total += sizes.get(name) else 0
  }

  for name in ["Y", "x", "y"] {
    if sizes.has(name) and not cited.has(name) { expected.push(:uncited_exhibit(name)) }
  }

  if total > limit { expected.push(:oversized_with_exhibits(total, limit)) }
  expect case.problems(text, sizes, date("2027-01-02")) == expected
}
