// --check says where the kept draft stands, and changes nothing.
import server/scenarios { CommandResult, write_file }
import ./desk {
  Clerk, Desk, FakeClerk, answered_file, at_desk, bad_setup, check, deadline_passed,
  delivery_is_empty, draft_file, good, good_is_ready, has_no_draft, is_answered_already,
  is_queued_already, kept, partial, queue_file, queued_letter, refused, replace_in, set_clock,
  start_editing,
}

with scenarios, Clerk = FakeClerk {}

test "a check says where the kept draft stands, and needs no editor" {
  at_desk(Desk { variables: [] }, () => {
    expect check() == CommandResult { exit_code: 1, stderr: has_no_draft }
    write_file(draft_file, partial)
    write_file("drafts/D1/.tmp-1-2-3-4-draft.md.swp", "An hour of typing")
    expect check() == refused([delivery_is_empty])
    write_file(draft_file, good)
    expect check() == CommandResult { stdout: good_is_ready }
    write_file(draft_file, [0xe9])
    expect check()
      == CommandResult { exit_code: 3, stderr: "rebuttal: {draft_file}: it isn't UTF-8 text\n" }
  })
}

test "a check first reports a mistake, or a queued, answered or late dispute" {
  has_draft = each(false, true)
  at_desk(() => {
    if has_draft { write_file(draft_file, good) }
    set_clock("2027-02-01T12:00:00Z")
    late = "rebuttal: {deadline_passed}"
    expect check() == CommandResult {
      exit_code: 1,
      stderr: if has_draft { "{late}; {kept}" } else { "{late}\n" },
    }

    write_file(answered_file, "earlier")
    expect check() == CommandResult { exit_code: 1, stderr: is_answered_already }
    write_file(queue_file, "earlier")
    expect check() == CommandResult { exit_code: 1, stderr: is_queued_already }
    replace_in("rules.json", "red", "blue")
    expect check() == bad_setup("rules.json: there is no network red")
  })
}

test "a check works while another run has the dispute open, and doesn't disturb it" {
  at_desk(Desk { draft: partial }, () => {
    process = start_editing(good)
    expect check() == refused([delivery_is_empty])
    expect process.wait_for_exit(2h) == 0 and queued_letter() == good
  })
}
