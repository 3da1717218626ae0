test parse_swap_name {
  ".a.md.swp"      => some(("a.md", :vim))
  ".a.b.md.swo"    => some(("a.b.md", :vim))
  ".a.md.kate-swp" => some(("a.md", :other))
  "a.md.swp"       => none
  ".a.md.txt.swp"  => none
  ".a.md.save"     => none
  ".md.swp"        => none
}

test "a backup's name is known for one, and is never pointed out" (number: u32) {
  expect is_backup(backup_name(number)) and not is_leftover(backup_name(number))
}

test "the draft and its other neighbors are neither backups nor leftovers" {
  name = each("letter.md", "letter.md.", "letter.md.old", ".letter.md.swp", "a.md~", "a.md.bak")
  expect not is_backup(name) and not is_leftover(name)
}
