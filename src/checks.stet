// Decides whether a letter may be queued.
import time
import ./disputes { Dispute }
import ./letter
import ./rulebook { Requirements, Title }

// A dispute, with the rules for its reason code.
pub data Case { dispute: Dispute, rules: Requirements }

pub type Problem =
  | missing_section(Text)
  | empty_section(Text)
  | oversized(size: Size, limit: Int)
  | late(deadline: time.Date)
  | garbled(line_number: Int)

pub fn Problem.message(self) -> Text {
  match self {
    :missing_section(title) => "the section \"{letter.heading_mark}{title}\" is missing"
    :empty_section(title) => "the section \"{letter.heading_mark}{title}\" is empty"
    :oversized(size, limit) => "the letter is {size} bytes, and the network's limit is {limit}"
    :late(deadline) => "the response deadline was {deadline}"
    :garbled(line_number) => "line {line_number} has {letter.lost_character} in place of a lost "
      + "character; retype each one, and save as UTF-8"
  }
}

// The three rules for a queued letter, in the words of the spec.
pub spec fn is_complete(case: Case, text: Str) -> Bool {
  every title in case.rules.reason.sections { letter.supplies(text.lines(), title) }
}

pub spec fn fits(case: Case, text: Str) -> Bool { text.size <= case.rules.max_bytes }

pub spec fn is_in_time(case: Case, today: time.Date) -> Bool {
  time.days_between(case.dispute.opened, today) <= case.rules.reason.response_days
}

// A letter that has lost characters isn't the one that the clerk wrote.
pub spec fn is_intact(text: Str) -> Bool {
  every line in text.lines() { not line.contains("\u{fffd}") }
}

pub spec fn may_queue(case: Case, text: Str, today: time.Date) -> Bool {
  is_complete(case, text) and fits(case, text) and is_in_time(case, today) and is_intact(text)
}

// The last day on which a letter can be queued, or none if that's after the year 9999.
pub fn Case.deadline(self) -> time.Date? { @dispute.opened.plus_days(@rules.reason.response_days) }

pub fn Case.missed_deadline(self, today: time.Date) -> time.Date? {
  claim (result is none) == is_in_time(self, today)

  deadline = try @deadline()
  if time.days_between(deadline, today) > 0 { deadline } else { none }
}

fn section_problems(case: Case, text: Str) -> List<Problem> {
  claim result.is_empty() == is_complete(case, text)

  lines = text.lines()
  var found = List<Problem>()
  for title in case.rules.reason.sections {
    match letter.section_state(lines, title) {
      :missing => found.push(:missing_section(title))
      :empty => found.push(:empty_section(title))
      :filled => {}
    }
  }

  found
}

// Returns all that keeps this letter from being queued today.
pub fn Case.problems(self, text: Str, today: time.Date) -> List<Problem> {
  claim result.is_empty() == may_queue(self, text, today)

  var found = section_problems(self, text)
  if text.size > @rules.max_bytes { found.push(:oversized(text.size, @rules.max_bytes)) }
  if @missed_deadline(today) is some(deadline) { found.push(:late(deadline)) }
  if text.lines().find_where(line => line.contains(letter.lost_character)) is some(at) {
    found.push(:garbled(at + 1))
  }

  found
}

// Waiting never makes a late letter acceptable again.
pub proof fn late_stays_late(case: Case, text: Str, today: time.Date, later: time.Date) {
  require case.missed_deadline(today) is not none, time.days_between(today, later) >= 0
  claim not case.problems(text, later).is_empty()
}

// Any title that the rules can require reads back from its heading, so a letter can supply it.
pub proof fn required_title_reads_back(title: Title, line: Str) {
  require line == "## " + title
  claim letter.heading_title(line) == title
}

// A draft that was wiped in the editor never uses up the merchant's one answer.
pub proof fn empty_letter_is_refused(case: Case, today: time.Date) {
  claim not case.problems("", today).is_empty()
}
