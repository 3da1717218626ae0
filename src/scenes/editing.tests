// An ordinary run: the letter is edited until it passes, and then queued as it was written.
import server/scenarios { CommandResult, read_file, run_command }
import ./desk {
  Clerk, FakeClerk, Visit, at_desk, delivery_is_empty, draft_file, good, good_is_queued,
  is_queued_already, offer, partial, queued_letter, refusal,
}

with scenarios, Clerk = FakeClerk {}

test "a letter that passes is queued" {
  at_desk(() => {
    Clerk.will([Visit { saves: good }])
    expect run_command("D1") == CommandResult { stdout: good_is_queued }
    expect Clerk.shown[0].ends_with("Ann Lee\n\n## Receipt\n\n\n## Delivery\n\n\nSincerely,\n")
    expect queued_letter() == good

    expect run_command("D1") == CommandResult { exit_code: 1, stderr: is_queued_already }
    expect Clerk.shown.size == 1
  })
}

test "the draft is reopened until it passes" {
  at_desk(() => {
    oversized = good.pad_end(201, 'x')
    Clerk.will([Visit { saves: partial }, Visit { saves: oversized }, Visit { saves: good }])
    expect run_command("D1", input: "what?\n Yes\n\n") == CommandResult {
      stdout: "{refusal([delivery_is_empty])}{offer}{offer}"
        + refusal(["the letter is 201 bytes, and the network's limit is 200"])
        + "{offer}{good_is_queued}",
    }

    expect Clerk.shown[1] == partial and Clerk.shown[2] == oversized
    expect queued_letter() == good
  })
}

test "the clerk can decline to reopen the draft" {
  at_desk(() => {
    Clerk.will([Visit { saves: partial }, Visit { saves: good }])
    expect run_command("D1", input: "n\ny\n").exit_code == 1
    expect read_file(draft_file) == partial and queued_letter() is none
  })
}

type Body = List<u8> where it.size <= 20

test "whatever bytes the editor saves, it's those that are queued, or nothing" (body: Body) {
  at_desk(() => {
    saved = concat([good, "Signed: ", body])
    Clerk.will([Visit { saves_bytes: saved }])
    _ = run_command("D1")
    if queued_letter() is some(queued) { expect queued.bytes == saved }
    if body.is_ascii() and not body.has('#') { expect queued_letter() is not none }
  })
}
