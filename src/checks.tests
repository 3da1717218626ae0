fn date(text: Str) -> time.Date { time.Date.parse(text) else panic("that's a date") }

fn case_with(
  opened: Str = "2027-01-01",
  days: rulebook.Days = 30,
  limit: rulebook.ByteLimit = 999,
) -> Case {
  reason = rulebook.Reason { title: "Not received", response_days: days, sections: ["A", "B"] }
  Case {
    dispute: Dispute { id: "D1", network: "red", reason_code: "1", opened: date(opened) },
    rules: Requirements { reason, max_bytes: limit },
  }
}

const complete = "## A\né\n## B\né\n"  // This is 14 characters, and 16 bytes.

test "the limit counts bytes, and a letter may reach it" {
  today = date("2027-01-02")
  expect case_with(limit: 16).problems(complete, Map(), today) == []
  expect case_with(limit: 15).problems(complete, Map(), today) == [:oversized(16, 15)]
}

table Period  | opened: Str  | days: rulebook.Days | last_day: Str | next_day: Str {
  same_day    | "2027-01-01" | 0                   | "2027-01-01"  | "2027-01-02"
  to_sunday   | "2027-01-01" | 30                  | "2027-01-31"  | "2027-02-01"
  new_year    | "2026-12-20" | 20                  | "2027-01-09"  | "2027-01-10"
  leap_year   | "2028-02-20" | 10                  | "2028-03-01"  | "2028-03-02"
  common_year | "2027-02-20" | 10                  | "2027-03-02"  | "2027-03-03"
}

test "the deadline is counted in calendar days, and its last day counts" {
  period = each(Period.all)
  case = case_with(period.opened, period.days)
  expect case.problems(complete, Map(), date(period.last_day)) == []
  expect case.problems(complete, Map(), date(period.next_day)) == [:late(date(period.last_day))]
}

test "a deadline or an opening date far in the future isn't late" {
  expect case_with(days: Int.max_value()).problems(complete, Map(), date("9999-12-31")) == []
  expect case_with("9999-12-31").problems(complete, Map(), date("2027-01-01")) == []
}

test "every problem is listed at once" {
  expect case_with(limit: 4)
      .problems("## B\n", Map(), date("2027-03-01"))
      .map(found => found.message())
    == [
      `the section "## A" is missing`,
      `the section "## B" is empty`,
      "the letter is 5 bytes, and the network's limit is 4",
      "the response deadline was 2027-01-31",
    ]
}

table Line        | text: Str        | heads: Str? | is_body: Bool {
  heading_a       | "## A"           | "A"         | false
  heading_b       | "## B "          | "B"         | false
  heading_extra   | "## Extra"       | "Extra"     | false
  no_title        | "## \t\u{a0}"    | ""          | false
  prose           | "A"              | none        | true
  blank           | ""               | none        | false
  invisible       | " \u{200b}"      | none        | false
  sign_off        | "Sincerely,"     | none        | false
  signed          | "Sincerely, Ann" | none        | false
  quoted_sign_off | "> Sincerely,"   | none        | true
}

test "the sections' problems and their record match a simple model" (
  lines: List<Line>,
  uses_crlf: Bool,
) {
  var sections = List<(Str, Bool)>(), is_in_section = false
  for line in lines {
    if line.heads is some(title) {
      sections.push((title, false))
      is_in_section = true
    }

    if line is :sign_off | :signed { is_in_section = false }
    if line.is_body and is_in_section { sections[sections.size - 1].1 = true }
  }

  var expected = List<Problem>()
  for title in ["A", "B"] {
    if sections.has((title, false)) {
      expected.push(:empty_section(title))
    } else if not sections.has((title, true)) {
      expected.push(:missing_section(title))
    }
  }

  text = lines.map(line => line.text).join(if uses_crlf { "\r\n" } else { "\n" })
  expect case_with(limit: Int.max_value()).problems(text, Map(), date("2027-01-02")) == expected

  var supplied = List<Text>()
  for (title, has_body) in sections {
    if has_body and title != "" { supplied.push_unique(title) }
  }

  expect letter.filled_sections(text.lines()) == supplied
}

test "each cited exhibit counts once toward the limit, and no other does" {
  text = "{complete}Exhibit: a\nExhibit: a\n"  // This is 38 bytes.
  today = date("2027-01-02")
  expect case_with(limit: 43).problems(text, Map.of_pairs([("a", 5)]), today) == []
  expect case_with(limit: 42).problems(text, Map.of_pairs([("a", 5), ("b", 9)]), today)
    == [:uncited_exhibit("b"), :oversized_with_exhibits(43, 42)]
  expect case_with(limit: 37).problems(text, Map.of_pairs([("a", 0)]), today)
    == [:empty_exhibit("a"), :oversized(38, 37)]
}

test "exhibits whose sizes overflow an Int are too large" {
  names = List.filled_by(256, number => "{number}")
  text = complete + names.map(name => "Exhibit: {name}\n").join("")
  sizes: Sizes = Map.of(names, name => (name, Size(1 << 56)))
  expect case_with(limit: Int.max_value()).problems(text, sizes, date("2027-01-02"))
    == [:oversized_with_exhibits((i128(1) << 64) + text.size, Int.max_value())]
}

test "uncited exhibits are listed in byte order, even if a name isn't UTF-8" {
  names: [Text] = ["Z", "a10", "a9", system.decode_file_name([0x80]), "é", "\u{ff5e}", "👍"]
  sizes: Sizes = Map.of(names.reversed(), name => (name, Size(0)))
  expect case_with().problems(complete, sizes, date("2027-01-02"))
    == names.map(name => Problem.uncited_exhibit(name))
}
