// Decides whether a letter may be queued.
import system
import time
import ./disputes { Dispute }
import ./exhibits { Sizes }
import ./letter
import ./rulebook { Requirements, Title }

// A dispute, with the rules for its reason code.
pub data Case { dispute: Dispute, rules: Requirements }

pub type Problem =
  | missing_section(Text)
  | empty_section(Text)
  | no_citation(Text)
  | missing_exhibit(Text)
  | empty_exhibit(Text)
  | uncited_exhibit(Text)
  | oversized(size: Size, limit: Int)
  | oversized_with_exhibits(size: i128, limit: Int)
  | late(deadline: time.Date)
  | garbled(line_number: Int)

pub fn Problem.message(self) -> Text {
  match self {
    :missing_section(title) => "the section \"{letter.heading_mark}{title}\" is missing"
    :empty_section(title) => "the section \"{letter.heading_mark}{title}\" is empty"
    :no_citation(title) => "the section \"{letter.heading_mark}{title}\" cites no exhibit"
    :missing_exhibit(name) => "the exhibit \"{name}\" is missing"
    :empty_exhibit(name) => "the exhibit \"{name}\" is empty"
    :uncited_exhibit(name) => "the exhibit \"{name}\" isn't cited"
    :oversized(size, limit) => "the letter is {size} bytes, and the network's limit is {limit}"
    :oversized_with_exhibits(size, limit) =>
      "the letter and its exhibits are {size} bytes, and " + "the network's limit is {limit}"
    :late(deadline) => "the response deadline was {deadline}"
    :garbled(line_number) => "line {line_number} has {letter.lost_character} in place of a lost "
      + "character; retype each one, and save as UTF-8"
  }
}

// The rules for a queued letter, in the words of the spec.
pub spec fn is_complete(case: Case, text: Str) -> Bool {
  every title in case.rules.reason.sections { meets_section_rules(case, text.lines(), title) }
}

spec fn meets_section_rules(case: Case, lines: [Str], title: Text) -> Bool {
  letter.is_filled_everywhere(lines, title)
    and if case.rules.reason.needs_exhibit.has(title) { letter.holds_citation(lines, title) }
}

// Each exhibit that's cited is there and isn't empty, and each one that's there is cited.
pub spec fn matches_exhibits(text: Str, sizes: Sizes) -> Bool {
  (every name: Text {
    if letter.cites_exhibit(text.lines(), name) { sizes.get(name) is some(size) and size > 0 }
  }) and every name, _ in sizes { letter.cites_exhibit(text.lines(), name) }
}

pub spec fn size_of_all(names: [Text], sizes: Sizes) -> Int {
  names.sum(name => sizes.get(name) else 0)
}

pub spec fn fits(case: Case, text: Str, sizes: Sizes) -> Bool {
  cited = letter.cited_before(text.lines(), text.lines().size)
  text.size + size_of_all(cited, sizes) <= case.rules.max_bytes
}

pub spec fn is_in_time(case: Case, today: time.Date) -> Bool {
  time.days_between(case.dispute.opened, today) <= case.rules.reason.response_days
}

// A letter that has lost characters isn't the one that the clerk wrote.
pub spec fn is_intact(text: Str) -> Bool {
  every line in text.lines() { not line.contains("\u{fffd}") }
}

pub spec fn may_queue(case: Case, text: Str, sizes: Sizes, today: time.Date) -> Bool {
  is_complete(case, text)
    and matches_exhibits(text, sizes)
    and fits(case, text, sizes)
    and is_in_time(case, today)
    and is_intact(text)
}

// The last day on which a letter can be queued, or none if that's after the year 9999.
pub fn Case.deadline(self) -> time.Date? { @dispute.opened.plus_days(@rules.reason.response_days) }

pub fn Case.missed_deadline(self, today: time.Date) -> time.Date? {
  claim (result is none) == is_in_time(self, today)

  deadline = try @deadline()
  if time.days_between(deadline, today) > 0 { deadline } else { none }
}

fn section_problems(case: Case, lines: [Str]) -> List<Problem> {
  claim result.is_empty()
    == every title in case.rules.reason.sections { meets_section_rules(case, lines, title) }

  var found = List<Problem>(), no_citations = List<Problem>()
  for title in case.rules.reason.sections {
    state = letter.section_state(lines, title)
    match state {
      :missing => found.push(:missing_section(title))
      :empty => found.push(:empty_section(title))
      :filled => {}
    }

    needs_citation = state is not :missing and case.rules.reason.needs_exhibit.has(title)
    if needs_citation and not letter.section_holds_citation(lines, title) {
      no_citations.push(:no_citation(title))
    }
  }

  found + no_citations
}

fn exhibit_problems(cited: [Text], sizes: Sizes) -> List<Problem> {
  claim result.is_empty()
    == ((every name in cited { sizes.get(name) is some(size) and size > 0 })
      and every name, _ in sizes { cited.has(name) })

  var found = List<Problem>()
  for name in cited {
    match sizes.get(name) {
      none => found.push(:missing_exhibit(name))
      some(size) => if size == 0 { found.push(:empty_exhibit(name)) }
    }
  }

  cited_set = Set.of(cited)
  uncited = sizes.keys().filter(name => not cited_set.has(name))
  for name in uncited.sorted_by(name => system.raw_name_bytes(name)) {
    found.push(:uncited_exhibit(name))
  }

  found
}

fn size_problem(case: Case, letter_size: Size, cited: [Text], sizes: Sizes) -> Problem? {
  claim (result is none) == (letter_size + size_of_all(cited, sizes) <= case.rules.max_bytes)

  // Sparse files can be large enough to overflow an Int. A missing exhibit adds nothing.
  total = letter_size + cited.sum(name => i128(sizes.get(name) else 0))
  limit = case.rules.max_bytes
  if total <= limit { return none }
  if total == letter_size {
    :oversized(letter_size, limit)
  } else {
    :oversized_with_exhibits(total, limit)
  }
}

// Returns all that keeps this letter from being queued today, with these exhibits in its folder.
pub fn Case.problems(self, text: Str, sizes: Sizes, today: time.Date) -> List<Problem> {
  claim result.is_empty() == may_queue(self, text, sizes, today)

  lines = text.lines()
  cited = letter.citations(lines)
  var found = section_problems(self, lines)
  found.append(exhibit_problems(cited, sizes))
  if size_problem(self, text.size, cited, sizes) is some(problem) { found.push(problem) }
  if @missed_deadline(today) is some(deadline) { found.push(:late(deadline)) }
  if lines.find_where(line => line.contains(letter.lost_character)) is some(at) {
    found.push(:garbled(at + 1))
  }

  found
}

// Waiting never makes a late letter acceptable again.
pub proof fn late_stays_late(
  case: Case,
  text: Str,
  sizes: Sizes,
  today: time.Date,
  later: time.Date,
) {
  require case.missed_deadline(today) is not none, time.days_between(today, later) >= 0
  claim not case.problems(text, sizes, later).is_empty()
}

// Any title that the rules can require reads back from its heading, so a letter can supply it.
pub proof fn required_title_reads_back(title: Title, line: Str) {
  require line == "## " + title
  claim letter.heading_title(line) == title
}

// A draft that was wiped in the editor never uses up the merchant's one answer.
pub proof fn empty_letter_is_refused(case: Case, sizes: Sizes, today: time.Date) {
  claim not case.problems("", sizes, today).is_empty()
}
