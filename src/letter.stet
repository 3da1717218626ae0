// The layout of a letter. A line that starts with "## " heads a section, which runs to the next
// such line, or to one that starts with the sign-off. A line that starts with "Exhibit:" cites a
// file.
import unicode

pub const heading_mark = "## "
pub const sign_off = "Sincerely,"
pub const exhibit_mark = "Exhibit:"

// Bytes from the editor that aren't UTF-8 have become this by the time that we get the text.
pub const lost_character = "\u{fffd}"

pub type SectionState = missing | empty | filled

// What a section may hold.
type Content = body | citation

// The code points that show nothing. They're written out here, and the code mostly asks libraries.
pub spec fn is_invisible(code: Int) -> Bool {
  is_space(code)
    or code is 0..=0x1f | 0x7f..=0x9f  // Controls.
    // Unicode's Default_Ignorable_Code_Point, such as a soft hyphen or a zero-width space.
    or code is 0xad | 0x34f | 0x61c | 0x115f..=0x1160 | 0x17b4..=0x17b5 | 0x180b..=0x180f
    or code is 0x200b..=0x200f | 0x202a..=0x202e | 0x2060..=0x206f | 0x3164 | 0xfe00..=0xfe0f
    or code is 0xfeff | 0xffa0 | 0xfff0..=0xfff8 | 0x1bca0..=0x1bca3 | 0x1d173..=0x1d17a
    or code is 0xe0000..=0xe0fff
    or code is 0xfff9..=0xfffb | 0x13430..=0x1343f  // Other marks that only arrange text.
    or code is 0x2800 | 0x13441..=0x13442 | 0x1d159  // Symbols that are drawn blank.
    or code == 0xfffc  // What's left of a picture that's pasted as plain text.
    or code is 0x10fe80..=0x10feff  // Stet's stand-ins for bytes that aren't UTF-8.
}

// Unicode's White_Space.
pub spec fn is_space(code: Int) -> Bool {
  code is 9..=13 | 0x20 | 0x85 | 0xa0 | 0x1680 | 0x2000..=0x200a
    or code is 0x2028 | 0x2029 | 0x202f | 0x205f | 0x3000
}

// Returns the title if this line is a heading.
pub fn heading_title(line: Str) -> Str? {
  claim (result is not none) == line.starts_with("## ")
  claim if result is some(title) { title == unicode.trim(line[3..]) }
  claim if result is some(title) and utf8_chars(title).first() is some(code) { not is_space(code) }
  claim if result is some(title) and utf8_chars(title).last() is some(code) { not is_space(code) }

  rest = try line.strip_prefix(heading_mark)
  unicode.trim(rest)
}

// Returns the exhibit's name if this line cites one.
pub fn cited_name(line: Str) -> Str? {
  claim (result is not none) == (line.starts_with("Exhibit:") and unicode.trim(line[8..]) != "")
  claim if result is some(name) { name == unicode.trim(line[8..]) }

  name = unicode.trim(try line.strip_prefix(exhibit_mark))
  if name.is_empty() { none } else { name }
}

// Pasted text often has characters that show nothing, such as a zero-width space.
pub fn has_visible_text(line: Str) -> Bool {
  claim result == any code in utf8_chars(line) { not is_invisible(code) }
  claim if line.is_blank() { not result }

  for c in line.chars {
    if c.is_space() or c.is_unsafe_to_print() or unicode.is_default_ignorable(c) { continue }

    // These show nothing either, though Unicode doesn't count them as spaces or as ignorable.
    if Int(c) is 0x2800 | 0xfff9..=0xfffc | 0x13430..=0x1343f | 0x13441..=0x13442 | 0x1d159 {
      continue
    }

    return true
  }

  false
}

// A line with a letter or a digit in it can always be a body.
pub proof fn writing_is_visible(line: Str, code: Int) {
  require utf8_chars(line).has(code), code is 'a'..='z' | 'A'..='Z' | '0'..='9'
  claim has_visible_text(line)
}

// Something visible, other than an `Exhibit:` line, comes after this line and before the next
// heading or sign-off.
pub spec fn is_followed_by_body(lines: [Str], heading: Int) -> Bool {
  any body in heading + 1..lines.size {
    has_visible_text(lines[body])
      and not lines[body].starts_with("Exhibit:")
      and every between in heading + 1..=body {
        heading_title(lines[between]) is none and not lines[between].starts_with("Sincerely,")
      }
  }
}

// A citation comes after this line, and before the next heading or sign-off.
pub spec fn is_followed_by_citation(lines: [Str], heading: Int) -> Bool {
  any citation in heading + 1..lines.size {
    cited_name(lines[citation]) is not none and every between in heading + 1..=citation {
      heading_title(lines[between]) is none and not lines[between].starts_with("Sincerely,")
    }
  }
}

pub spec fn has_heading(lines: [Str], title: Str) -> Bool {
  any at in 0..lines.size { heading_title(lines[at]) == title }
}

// The section is there, and has a body each time that it appears.
pub spec fn is_filled_everywhere(lines: [Str], title: Str) -> Bool {
  has_heading(lines, title) and every at in 0..lines.size {
    if heading_title(lines[at]) == title { is_followed_by_body(lines, at) }
  }
}

// One of the lines before `end` is a heading with this title, and has a body. A heading with no
// title ends the section above it, but names none of its own.
pub spec fn is_filled_before(lines: [Str], title: Str, end: Int) -> Bool {
  title != "" and any at in 0..min(end, lines.size) {
    heading_title(lines[at]) == title and is_followed_by_body(lines, at)
  }
}

fn ends_section(line: Str) -> Bool {
  heading_title(line) is not none or line.starts_with(sign_off)
}

fn is_content(line: Str, content: Content) -> Bool {
  match content {
    :body => has_visible_text(line) and not line.starts_with(exhibit_mark)
    :citation => cited_name(line) is not none
  }
}

// Looks through the section that starts at this heading. This is inline so that each caller gets a
// loop for its own kind of content, which is faster on a long letter.
inline fn is_followed_by(lines: [Str], heading: Size, content: Content) -> Bool {
  require heading < lines.size
  claim if content is :body { result == is_followed_by_body(lines, heading) }
  claim if content is :citation { result == is_followed_by_citation(lines, heading) }

  for at in heading + 1..lines.size {
    if ends_section(lines[at]) { return false }
    if is_content(lines[at], content) { return true }
  }

  false
}

pub fn section_state(lines: [Str], title: Str) -> SectionState {
  claim (result is :missing) == not has_heading(lines, title)
  claim (result is :filled) == is_filled_everywhere(lines, title)

  var state = SectionState.missing
  for at, line in lines {
    if heading_title(line) != title { continue }
    if not is_followed_by(lines, at, :body) { return :empty }
    state = :filled
  }

  state
}

// Returns the titles of the named sections that have a body, required or not, in their order.
pub fn filled_sections(lines: [Str]) -> List<Text> {
  claim every title: Text {
    result.has(title) == is_filled_before(lines, title, lines.size)
  }

  claim every at in 0..result.size {
    every earlier in 0..at { result[earlier] != result[at] }
  }

  var titles = Set<Text>()
  for at, line in lines {
    invariant every title: Text { titles.has(title) == is_filled_before(lines, title, at) }

    if heading_title(line) is some(title) and title != "" and is_followed_by(lines, at, :body) {
      titles.add(title)
    }
  }

  titles.keys()
}

// The section holds a citation, in at least one of the places where it appears.
pub spec fn holds_citation(lines: [Str], title: Str) -> Bool {
  any at in 0..lines.size {
    heading_title(lines[at]) == title and is_followed_by_citation(lines, at)
  }
}

pub fn section_holds_citation(lines: [Str], title: Str) -> Bool {
  claim result == holds_citation(lines, title)

  for at, line in lines {
    if heading_title(line) == title and is_followed_by(lines, at, :citation) { return true }
  }

  false
}

// The letter names this exhibit in a citation, in a section or outside one.
pub spec fn cites_exhibit(lines: [Str], name: Str) -> Bool {
  any at in 0..lines.size { cited_name(lines[at]) == name }
}

// The names that the lines before `end` cite, each where it first appears.
pub spec fn cited_before(lines: [Str], end: Int) -> [Text] {
  if end <= 0 or end > lines.size { return [] }
  earlier = cited_before(lines, end - 1)
  name = cited_name(lines[end - 1]) else return earlier
  if earlier.has(name) { earlier } else { earlier + [name] }
}

// Returns the names that are cited anywhere in the letter, in order of first citation.
pub fn citations(lines: [Str]) -> List<Text> {
  claim result == cited_before(lines, lines.size)
  claim every name: Text { result.has(name) == cites_exhibit(lines, name) }
  claim every at in 0..result.size {
    every earlier in 0..at { result[earlier] != result[at] }
  }

  var names = Set<Text>()
  for at, line in lines {
    invariant names.keys() == cited_before(lines, at)
    invariant every name: Text {
      names.has(name) == any seen in 0..at { cited_name(lines[seen]) == name }
    }

    if cited_name(line) is some(name) { names.add(name) }
  }

  names.keys()
}

// Whatever is written from a sign-off on, a section with nothing to see above it stays empty.
pub proof fn signing_is_no_evidence(lines: [Str], title: Str, heading: Size, signed: Size) {
  require heading < signed < lines.size, heading_title(lines[heading]) == title
  require lines[signed].starts_with("Sincerely,")
  require every at in heading + 1..signed { not has_visible_text(lines[at]) }
  claim section_state(lines, title) is :empty
}

// However many exhibits a section cites, it stays empty without the clerk's own words.
pub proof fn citing_is_no_body(lines: [Str], title: Str, heading: Size) {
  require heading < lines.size, heading_title(lines[heading]) == title
  require every at in heading + 1..lines.size { lines[at].starts_with("Exhibit:") }
  claim section_state(lines, title) is :empty
}
