// --queue queues nothing without a yes, and then only what it listed.
import server/scenarios {
  CommandResult, power_loss, read_file, remove_file, run_command, write_file,
}
import ./desk {
  Clerk, Desk, FakeClerk, Visit, answered_file, at_desk, citing, draft_file, good,
  goods_not_received, has_no_draft, kept, last_look, nothing_was_queued, partial, queue, queue_file,
  queued_exhibits, queued_letter, refused, replace_in, say_yes, set_clock, slip_file, start_editing,
  start_queuing,
}

with scenarios, Clerk = FakeClerk {}

const signed_draft = "## Order confirmation\nThe order was confirmed by email.\n\n"
  + "## Proof of delivery\nAnn signed for it.\nExhibit: slip.txt\n\nSincerely,\nThe shop\n"

const signed_slip = "Reçu: Ann Lee\n"

// This draft and its exhibit come to 151 bytes.
const signed = Desk {
  ..goods_not_received,
  needs_exhibit: ["Proof of delivery"],
  draft: signed_draft,
  exhibits: [("D1/slip.txt", signed_slip)],
}

const signed_list =
  "  - Order confirmation\n  - Proof of delivery\n  - exhibit \"slip.txt\" (15 bytes)\n"

const signed_is_offered = "Ready (151 of 10000 bytes), with:\n{signed_list}{last_look}"

fn held_back(what: Str) -> CommandResult {
  why = "nothing was queued, since {what} was changed while the question waited"
  CommandResult { exit_code: 1, stderr: "rebuttal: {why}; {kept}" }
}

test "a yes queues the kept draft once, with no editor, just as an ordinary run does" {
  exhibits: List<(Text, Text)> = [("CB%2F7/slip.txt", signed_slip)]
  at_desk(Desk { ..signed, id: "CB/7", limit: 151, exhibits }, () => {
    contents = "(151 of 151 bytes), with:\n{signed_list}"
    expect queue("y\n", "CB/7")
      == CommandResult { stdout: "Ready {contents}{last_look}Queued queue/CB%2F7.json {contents}" }
    expect queue("y\n", "CB/7") == CommandResult {
      exit_code: 1,
      stderr: "rebuttal: dispute CB/7 is already queued, in queue/CB%2F7.json\n",
    }

    files = ["queue/CB%2F7.json", "answered/CB%2F7.json"]
    saved = files.map(file => read_file(file))
    for file in files { remove_file(file) }
    expect run_command("CB/7").exit_code == 0
    expect files.map(file => read_file(file)) == saved
  })
}

test "any other reply asks again, without the list" {
  unclear = each("maybe", "ye", "y n", "yes please")
  yes = each(" YES \n", "Y\r\n", "\tyes")
  at_desk(Desk { ..signed, variables: [] }, () => {
    expect queue("{unclear}\n{yes}") == CommandResult {
      stdout: "{signed_is_offered}{last_look}"
        + "Queued queue/D1.json (151 of 10000 bytes), with:\n{signed_list}",
    }
  })
}

test "no, Enter alone and the end of input queue nothing" {
  (input, rest) = each(
    ("n\ny\n", ""),
    (" No \ny\n", ""),
    ("\ny\n", ""),
    ("  \ny\n", ""),
    ("", "\n"),
    ("maybe\n", "{last_look}\n"),
  )
  at_desk(signed, () => {
    expect queue(input) == CommandResult {
      exit_code: 1,
      stdout: "{signed_is_offered}{rest}",
      stderr: nothing_was_queued,
    }

    expect read_file(queue_file) is none and read_file(answered_file) is none
  })
}

test "going on without leftover text is no yes to queuing" {
  (input, rest) =
    each(("\n\ny\n", signed_is_offered), ("y\n", "{signed_is_offered}\n"), ("n\ny\n", ""))
  at_desk(signed, () => {
    write_file("drafts/D1/left.md", "Newer words\n")
    expect queue(input) == CommandResult {
      exit_code: 1,
      stdout: "An interrupted run left text that may be newer than the draft:\n"
        + "  - drafts/D1/left.md\n"
        + "To work from it, move it to {draft_file}. If you don't need it, delete it.\n"
        + "A swap file has to be recovered by its editor first, as in: vim -r FILE\n"
        + "Go on without it? [Y/n] {rest}",
      stderr: nothing_was_queued,
    }

    expect queued_letter() is none and read_file("drafts/D1/left.md") == "Newer words\n"
  })
}

test "a draft that has problems, or is missing, isn't offered" {
  at_desk(signed, () => {
    write_file(draft_file, signed_draft.replace("The order was confirmed by email.\n", ""))
    write_file("exhibits/D1/invoice.txt", "Invoice 1042\n")
    expect queue("y\n") == refused([
      `the section "## Order confirmation" is empty`,
      `the exhibit "invoice.txt" isn't cited`,
    ])

    remove_file(draft_file)
    expect queue("y\n") == CommandResult { exit_code: 1, stderr: has_no_draft }
    expect queued_letter() is none
  })
}

test "--queue has an ordinary run's refusals" {
  at_desk(Desk { draft: good }, () => {
    match each("open", "answered", "late", "mistaken") {
      "open" => _ = start_editing(good)
      "answered" => write_file(answered_file, "earlier")
      "late" => set_clock("2027-02-01T12:00:00Z")
      else => replace_in("rules.json", "red", "blue")
    }

    attempt = queue("y\n")
    expect attempt == run_command("D1") and attempt.exit_code != 0 and attempt.stdout == ""
    expect queued_letter() is none
  })
}

test "--check and --queue can't be given together" {
  at_desk(signed, () => {
    attempt = run_command(each("--check --queue D1", "--queue D1 --check"), input: "y\n")
    expect attempt.exit_code == 2 and attempt.stdout == "" and queued_letter() is none
    expect attempt.stderr.contains("--check") and attempt.stderr.contains("--queue")
    expect run_command("--help").stdout.contains("--queue")
  })
}

test "a yes doesn't cover a draft that was changed after it was listed" {
  rewritten: Str? = each(none, partial, "## Receipt\nAttached.\n## Delivery\nSIGNED FOR.\n")
  at_desk(Desk { draft: good }, () => {
    process = start_queuing()
    if rewritten is some(text) { write_file(draft_file, text) } else { remove_file(draft_file) }

    var expected = held_back("the draft")
    if rewritten is none { expected.stderr = expected.stderr.replace("; {kept}", "\n") }
    expect say_yes(process) == expected
    expect queued_letter() is none and read_file(draft_file) == rewritten
  })
}

test "a yes doesn't cover exhibits that were changed after they were listed" {
  (file, contents, expected) = each(
    (slip_file, "SIGNED", held_back("an exhibit")),
    (slip_file, "Signed twice", held_back("an exhibit")),
    (slip_file, "", refused([`the exhibit "slip.pdf" is empty`])),
    ("exhibits/D1/new.pdf", "Invoice", refused([`the exhibit "new.pdf" isn't cited`])),
  )
  at_desk(Desk { draft: citing }, () => {
    write_file(slip_file, "Signed")
    process = start_queuing()
    write_file(file, contents)
    expect say_yes(process) == expected and queued_letter() is none
  })
}

test "a signal at the question queues nothing" {
  at_desk(Desk { draft: good }, () => {
    process = start_queuing()
    process.type_text("y")
    process.signal(each(:int, :hup, :term))
    expect process.wait_for_exit(1m) is some(exit_code) and exit_code != 0
    expect queued_letter() is none and read_file(draft_file) == good
  })
}

test "whatever fails, --queue leaves the draft alone and queues nothing without a yes" {
  reply = each("y\n", "\n")
  at_desk(() => {
    Clerk.will([Visit { saves: citing }])
    _ = run_command("D1")
    write_file(slip_file, "Signed")
    attempt = simulate(() => run_command("--queue D1", input: reply))
    power_loss()
    expect read_file(draft_file) == citing and Clerk.shown.size == 1
    if attempt.exit_code == 0 { expect queued_letter() == citing }
    if queued_exhibits() is some(queued) {
      expect reply == "y\n" and queued == [("slip.pdf", copy "Signed".bytes)]
    }

    if read_file(answered_file) is some(answered) { expect read_file(queue_file) == answered }
  })
}
