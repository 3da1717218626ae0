// The layout of a letter. A line that starts with "## " heads a section, which runs to the next
// such line.
import unicode

pub const heading_mark = "## "

pub type SectionState = missing | empty | filled

// Returns the title if this line is a heading.
pub fn heading_title(line: Str) -> Str? {
  claim (result is not none) == line.starts_with("## ")

  rest = try line.strip_prefix(heading_mark)
  unicode.trim(rest)
}

// Pasted text often has characters that show nothing, such as a zero-width space.
pub fn has_visible_text(line: Str) -> Bool {
  claim if line.is_blank() { not result }

  for c in line.chars {
    if not (c.is_space() or c.is_unsafe_to_print() or unicode.is_default_ignorable(c)) {
      return true
    }
  }

  false
}

// Something visible comes after this line, and before the next heading.
pub spec fn is_followed_by_body(lines: [Str], heading: Int) -> Bool {
  any body in heading + 1..lines.size {
    has_visible_text(lines[body])
      and every between in heading + 1..=body { heading_title(lines[between]) is none }
  }
}

pub spec fn has_heading(lines: [Str], title: Str) -> Bool {
  any at in 0..lines.size { heading_title(lines[at]) == title }
}

// The section is there, and has a body each time that it appears.
pub spec fn supplies(lines: [Str], title: Str) -> Bool {
  has_heading(lines, title) and every at in 0..lines.size {
    if heading_title(lines[at]) == title { is_followed_by_body(lines, at) }
  }
}

// One of the lines before `end` is a heading with this title, and has a body.
pub spec fn is_filled_before(lines: [Str], title: Str, end: Int) -> Bool {
  any at in 0..min(end, lines.size) {
    heading_title(lines[at]) == title and is_followed_by_body(lines, at)
  }
}

fn has_body(lines: [Str], heading: Size) -> Bool {
  require heading < lines.size
  claim result == is_followed_by_body(lines, heading)

  for at in heading + 1..lines.size {
    if heading_title(lines[at]) is not none { return false }
    if has_visible_text(lines[at]) { return true }
  }

  false
}

pub fn section_state(lines: [Str], title: Str) -> SectionState {
  claim (result is :missing) == not has_heading(lines, title)
  claim (result is :filled) == supplies(lines, title)

  var state = SectionState.missing
  for at, line in lines {
    if heading_title(line) != title { continue }
    if not has_body(lines, at) { return :empty }
    state = :filled
  }

  state
}

// Returns the titles of the sections that have a body, required or not, in the letter's order.
pub fn filled_sections(lines: [Str]) -> List<Text> {
  claim every title: Text {
    result.has(title) == is_filled_before(lines, title, lines.size)
  }

  claim every at in 0..result.size {
    every earlier in 0..at { result[earlier] != result[at] }
  }

  var titles = Set<Text>()
  for at, line in lines {
    invariant every title: Text { titles.has(title) == is_filled_before(lines, title, at) }

    if heading_title(line) is some(title) and has_body(lines, at) { titles.add(title) }
  }

  titles.keys()
}
