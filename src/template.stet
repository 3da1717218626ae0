// The letter that the clerk starts from.
import time
import ./checks { Case }
import ./exhibits
import ./letter
import ./rulebook

spec fn is_one_line(text: [u8]) -> Bool { not text.has('\n') and not text.has('\r') }

spec fn is_whole_lines(text: [u8]) -> Bool { text.size == 0 or text[text.size - 1] == '\n' }

// The text is a title line and details, with no heading yet.
spec fn is_preamble(text: [u8]) -> Bool {
  text.starts_with("#")
    and is_whole_lines(text)
    and every line in text.line_list() { not line.starts_with("## ") }
}

// From the first heading on, there are only headings, empty lines, bare marks and the sign-off.
spec fn has_only_headings(lines: [[u8]]) -> Bool {
  every at in 0..lines.size {
    every later in at..lines.size {
      if lines[at].starts_with("## ") {
        lines[later].size == 0
          or lines[later].starts_with("## ")
          or lines[later] == "Exhibit:"
          or lines[later] == "Sincerely,"
      }
    }
  }
}

// A line break in an order's details could otherwise forge a heading, and a body for it.
fn on_one_line(text: Str) -> Text {
  claim is_one_line(result)

  var spaced = ""
  for c in text.chars {
    spaced.push_char(if c.is_unsafe_to_print() { ' ' } else { c })
  }

  spaced.words().list().join(" ")
}

fn add_detail(edit text: Text, label: Str, value: Str) {
  proved require is_preamble(text), is_one_line(label), not label.starts_with("#")
  claim is_preamble(text)

  if letter.has_visible_text(value) { add_line(edit text, "{label}: {on_one_line(value)}") }
}

fn add_line(edit text: Text, line: Str) {
  proved require is_whole_lines(text), is_one_line(line)
  claim text == old text + line + "\n"
  claim text.bytes.line_list() == (old text).bytes.line_list() + [line.bytes]

  text.add(line)
  text.add("\n")
}

// All that's filled in comes before the first heading. A hint below one would pass for evidence
// that the clerk never supplied.
pub fn build(case: Case) -> Text {
  claim every title in case.rules.reason.sections { letter.has_heading(result.lines(), title) }
  claim every at in 0..result.lines().size {
    if letter.heading_title(result.lines()[at]) is not none {
      not letter.is_followed_by_body(result.lines(), at)
    }
  }

  dispute = case.dispute
  var text = "# Chargeback rebuttal\n\n"
  add_detail(edit text, "Dispute", dispute.id)
  add_detail(edit text, "Network", dispute.network)
  add_detail(edit text, "Reason", "{dispute.reason_code} ({case.rules.reason.title})")
  add_detail(edit text, "Opened", "{dispute.opened}")
  add_detail(edit text, "Order", dispute.order)
  add_detail(edit text, "Order date", dispute.order_date)
  add_detail(edit text, "Customer", dispute.customer)
  add_detail(edit text, "Amount", dispute.amount)
  add_detail(edit text, "Items", dispute.items)
  add_detail(edit text, "Shipped to", dispute.shipped_to)
  add_detail(edit text, "Tracking", dispute.tracking)

  for at, title in case.rules.reason.sections {
    invariant text.starts_with("#")
      and is_whole_lines(text)
      and has_only_headings(text.bytes.line_list())
    invariant every done in case.rules.reason.sections[..at] {
      text.bytes.line_list().has("## " + done.bytes)
    }

    proof has_no_line_break(title)
    add_line(edit text, "")
    add_line(edit text, "{letter.heading_mark}{title}")
    add_line(edit text, "")
    if case.rules.reason.needs_exhibit.has(title) { add_line(edit text, letter.exhibit_mark) }
  }

  add_line(edit text, "")
  add_line(edit text, letter.sign_off)
  prove text.starts_with("#")
  prove text.lines() == text.bytes.line_list()
  prove has_only_headings(text.bytes.line_list())
  prove every title in case.rules.reason.sections {
    text.bytes.line_list().has("## " + title.bytes)
  }

  prove every title in case.rules.reason.sections { letter.has_heading(text.lines(), title) } by {
    has_its_heading(text.lines(), title)
  }

  text
}

proof fn has_its_heading(lines: [Str], title: rulebook.Title) {
  require any line in lines { line == "## " + title }
  claim letter.has_heading(lines, title)
}

// A line break's byte is never a part of another character.
proof fn has_no_line_break(text: [u8]) {
  require is_utf8(text), every code in utf8_chars(text) { code != '\n' and code != '\r' }
  claim is_one_line(text)
  decreases text.size

  if text.size > 0 { has_no_line_break(text[utf8_width(text[0])..]) }
}

// Closing the editor without writing never uses up the merchant's one answer, whatever the order's
// details hold.
pub proof fn untouched_template_is_refused(case: Case, sizes: exhibits.Sizes, today: time.Date) {
  claim if build(case) returns text { not case.problems(text, sizes, today).is_empty() }
}
