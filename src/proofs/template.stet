part of template

// Adding a line to a text of whole lines leaves the earlier ones as they were.
proof fn adds_a_line(text: [u8], line: [u8]) {
  require is_whole_lines(text), is_one_line(line)
  claim (text + line + "\n").line_list() == text.line_list() + [line]
  decreases text.size

  if text.size > 0 {
    end = text.find_or_end('\n')
    prove (text + line + "\n").find_or_end('\n') == end
    prove (text + line + "\n")[end + 1..] == text[end + 1..] + line + "\n"
    adds_a_line(text[end + 1..], line)
  } else {
    prove (line + "\n").find_or_end('\n') == line.size
  }
}

// A line break's byte is never a part of another character.
proof fn has_no_line_break(text: [u8]) {
  require is_utf8(text), every code in utf8_chars(text) { code != '\n' and code != '\r' }
  claim is_one_line(text)
  decreases text.size

  if text.size > 0 { has_no_line_break(text[utf8_width(text[0])..]) }
}
