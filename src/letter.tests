fn state_of_receipt(text: Str) -> SectionState { section_state(text.lines(), "Receipt") }

test "a section with text under its heading is filled" {
  expect state_of_receipt("## Receipt\nAttached.") == :filled
  expect state_of_receipt("Dear all\n## Receipt\n\n\n#1042\n## Other\n") == :filled
  expect state_of_receipt("\u{feff}##  Receipt \r\n\r\n領収書\r\n") == :filled
}

test "only a heading with the exact title starts the section" {
  text =
    each("", "Receipt\nx", "##Receipt\nx", "### Receipt\nx", " ## Receipt\nx", "## Receipts\nx")
  expect state_of_receipt(text) == :missing
}

test "a title keeps its case, its punctuation and the spaces inside it" {
  expect heading_title("## \u{a0}\t# Proof  of DELIVERY: ##\u{3000} ") == "# Proof  of DELIVERY: ##"
}

test "text that can't be seen isn't a body" {
  body =
    each("", " \t", "\r", "\u{a0}\u{3000}", "\u{200b}\u{feff}\u{ad}", "\u{0}\u{1b}", "\u{3164}")
  expect state_of_receipt("## Receipt\n{body}\n") == :empty
}

test "what's left of a pasted picture, or a blank symbol, isn't a body" {
  body = each("\u{fffc}", "\u{2800}\u{2800}", "\u{1d159}", "\u{fff9}\u{fffa}\u{fffb}")
  expect state_of_receipt("## Receipt\n{body}\n") == :empty
}

test "a single character of any script is a body" {
  body = each("x", "0", "-", "#", "### Note", "é", "ש", "領", "👍", "\u{200b}.\u{a0}", "\u{fffd}")
  expect state_of_receipt("## Receipt\n{body}\n") == :filled
}

test "text in another section isn't a body" {
  expect state_of_receipt("Before\n## Receipt\n\n## Other\nAfter") == :empty
}

test "text above a sign-off is a body, and so is text under a later heading" {
  expect state_of_receipt("## Receipt\nIt came today.\nSincerely,\nA customer\n") == :filled
  expect state_of_receipt("## Other\nSincerely,\n## Receipt\nx") == :filled
}

test "only a line that begins with the exact sign-off ends a section" {
  closing = each("Yours,", "Sincerely", "sincerely,", " Sincerely,", "Yours Sincerely,")
  expect state_of_receipt("## Receipt\n{closing}\n") == :filled
}

test "a section that's repeated needs a body each time" {
  expect state_of_receipt("## Receipt\nx\n## Receipt\n") == :empty
  expect state_of_receipt("## Receipt\n## Receipt\nx") == :empty
  expect state_of_receipt("## Receipt\nx\n## Receipt\ny") == :filled
}

test "filled sections are listed once each, in order" {
  expect filled_sections("top\n## B\nx\n## Empty\n## A\ny\n## B\nz".lines()) == ["B", "A"]
}

test "a citation names the rest of its line, without the spaces around it" {
  expect cited_name("Exhibit:slip.pdf") == "slip.pdf"
  expect cited_name("Exhibit: \t\u{a0}The  Order: 1.txt\u{3000} ") == "The  Order: 1.txt"
  line =
    each("Exhibit:", "Exhibit: \t\u{a0}", " Exhibit: a", "exhibit: a", "Exhibit a", "Exhibits: a")
  expect cited_name(line) is none
}

test "only a line that begins with the exact mark is kept from being a body" {
  expect state_of_receipt("## Receipt\n{each("Exhibit: a", "Exhibit:", "Exhibit: ")}\n") == :empty
  body = each(" Exhibit: a", "exhibit: a", "Exhibit A shows it.", "Exhibit: a\nIt's signed.")
  expect state_of_receipt("## Receipt\n{body}\n") == :filled
}

test "citations count anywhere, and are listed once each, in order" {
  text = "\u{feff}Exhibit: c\r\n## A\nExhibit: a\nExhibit:\nExhibit:c \nSincerely,\nExhibit: b"
  expect citations(text.lines()) == ["c", "a", "b"]
}
