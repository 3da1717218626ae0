// A letter is queued with exactly the exhibits that it cites, from its own dispute's folder.
import server/scenarios {
  CommandResult, main_host, read_file, run_command, start_command, wait, write_file,
}
import ./desk {
  Clerk, Desk, FakeClerk, Visit, answered_file, at_desk, bad_setup, check, citing, draft_file, good,
  goods_not_received, has_no_draft, interfere_at_each_operation, offer, partial, queue_file,
  queued_exhibits, queued_letter, refusal, refused, replace_in, slip_file, start_editing,
}

with scenarios, Clerk = FakeClerk {}

const three_sections = Desk {
  ..goods_not_received,
  sections: ["Order confirmation", "Proof of delivery", "Messages with the customer"],
  needs_exhibit: ["Proof of delivery"],
}

const three_titles =
  "  - Order confirmation\n  - Proof of delivery\n  - Messages with the customer\n"

test "a letter is queued with the exhibits that it cites, and so is its copy" {
  at_desk(() => {
    scan: List<u8> = [0xfb, 0xff, 0xbf, 0]
    write_file(slip_file, scan)
    write_file("exhibits/D1/a b", "Order")
    write_file("exhibits/D2/slip.pdf", "Another customer's")
    Clerk.will([Visit { saves: "{citing}Exhibit: a b\nExhibit: slip.pdf\n" }])
    expect run_command("D1") == CommandResult {
      stdout: "Queued queue/D1.json (103 of 200 bytes), with:\n  - Receipt\n  - Delivery\n"
        + "  - exhibit \"slip.pdf\" (4 bytes)\n  - exhibit \"a b\" (5 bytes)\n",
    }

    expect read_file(queue_file) is some(record)
      and record.ends_with(
        `"exhibits":[{"name":"slip.pdf","base64":"+/+/AA=="},{"name":"a b","base64":"T3JkZXI="}]}`
      )
    expect read_file(answered_file) == read_file(queue_file)
    expect scenarios.read_file_bytes(slip_file) == scan
  })
}

test "a letter and its exhibits may reach the limit, and no more" {
  draft = "## Order confirmation\nThe order was confirmed by email.\nExhibit: the order.txt \n"
    + "## Proof of delivery\nAnn signed for it.\nExhibit:slip.txt\nExhibit: the order.txt\n"
    + "## Messages with the customer\nShe never wrote.\n\nSincerely,\nThe shop\n"
    + "Exhibit: a-terms.txt\n"
  exhibits: List<(Text, Text)> = [
    ("CB%2F7/the order.txt", "Order 1042\n"),
    ("CB%2F7/slip.txt", "Reçu: Ann Lee\n"),
    ("CB%2F7/a-terms.txt", "Terms\n"),
    ("CB%2F7/.DS_Store", "junk"),
    ("CB%2F7/old/slip.txt", "Older scan\n"),
  ]
  at_desk(Desk { ..three_sections, id: "CB/7", limit: 281, draft, exhibits }, () => {
    expect check("CB/7") == CommandResult {
      stdout: "Ready (281 of 281 bytes), with:\n{three_titles}"
        + "  - exhibit \"the order.txt\" (11 bytes)\n  - exhibit \"slip.txt\" (15 bytes)\n"
        + "  - exhibit \"a-terms.txt\" (6 bytes)\n",
    }

    replace_in("rules.json", "281", "280")
    expect check("CB/7")
      == refused(["the letter and its exhibits are 281 bytes, and the network's limit is 280"])
  })
}

test "the exhibits' problems come between the sections' and the size" {
  draft = "## Proof of delivery\nIt arrived.\n## Order confirmation\n"
    + "Exhibit: zero.txt\nExhibit: gone.txt\nExhibit: gone.txt\n"
  exhibits: List<(Text, Text)> = [("D1/zero.txt", ""), ("D1/b.txt", "bb\n"), ("D1/Z.txt", "zz\n")]
  needs_exhibit = three_sections.sections
  at_desk(Desk { ..three_sections, limit: 50, needs_exhibit, draft, exhibits }, () => {
    expect check() == refused([
      `the section "## Order confirmation" is empty`,
      `the section "## Messages with the customer" is missing`,
      `the section "## Proof of delivery" cites no exhibit`,
      `the exhibit "zero.txt" is empty`,
      `the exhibit "gone.txt" is missing`,
      `the exhibit "Z.txt" isn't cited`,
      `the exhibit "b.txt" isn't cited`,
      "the letter is 109 bytes, and the network's limit is 50",
    ])
  })
}

test "a citation reaches no other folder, hidden file or spelling, whatever the disk" {
  ignores_case = each(false, true)
  draft = "## Order confirmation\nConfirmed.\n## Proof of delivery\nIt arrived.\n"
    + "Exhibit: ../D2/slip.txt\nExhibit: old/slip.txt\nExhibit: .hidden\nExhibit: SLIP.txt\n"
    + "## Messages with the customer\nNone.\n"
  exhibits: List<(Text, Text)> = [
    ("D1/slip.txt", "Mine\n"),
    ("D1/old/slip.txt", "Older\n"),
    ("D1/.hidden", "x"),
    ("D2/slip.txt", "Another customer's\n"),
  ]
  at_desk(Desk { ..three_sections, draft, exhibits }, () => {
    main_host().edit_disk(disk => { disk.ignores_case = ignores_case })
    expect check() == refused([
      `the exhibit "../D2/slip.txt" is missing`,
      `the exhibit "old/slip.txt" is missing`,
      `the exhibit ".hidden" is missing`,
      `the exhibit "SLIP.txt" is missing`,
      `the exhibit "slip.txt" isn't cited`,
    ])
  })
}

test "a section needs a named citation above the sign-off, in either of its places" {
  needs_exhibit = three_sections.sections.reversed()
  draft = "## Order confirmation\n\nExhibit:\n"
    + "## Proof of delivery\nIt arrived.\n Exhibit: slip.txt\nSincerely,\nExhibit: slip.txt\n"
    + "## Messages with the customer\nOne.\n"
    + "## Messages with the customer\nTwo.\nExhibit: slip.txt\n"
  exhibits: List<(Text, Text)> = [("D1/slip.txt", "Signed\n")]
  at_desk(Desk { ..three_sections, needs_exhibit, draft, exhibits }, () => {
    expect check() == refused([
      `the section "## Order confirmation" is empty`,
      `the section "## Order confirmation" cites no exhibit`,
      `the section "## Proof of delivery" cites no exhibit`,
    ])
  })
}

test "rules that need no exhibit pass a letter that cites none" {
  draft = "## Order confirmation\r\nConfirmed.\r\n## Proof of delivery\r\nExhibit A shows it.\r\n"
    + "## Messages with the customer\r\nNone.\r\nExhibit: \r\n"
  at_desk(Desk { ..three_sections, needs_exhibit: none, draft }, () => {
    expect check() == CommandResult { stdout: "Ready (127 of 10000 bytes), with:\n{three_titles}" }
  })
}

test "a wrong title in needs_exhibit is named, ahead of a missing draft" {
  at_desk(Desk { ..three_sections, exhibits: [("D1/slip.txt", "Signed\n")] }, () => {
    expect check() == CommandResult { exit_code: 1, stderr: has_no_draft }

    mistake = bad_setup(
      `rules.json: the network red's reason code 13.1 has "Proof of postage" in `
        + "needs_exhibit, but not in sections"
    )
    replace_in("rules.json", `["Proof of delivery"]`, `["Proof of postage"]`)
    if each(false, true) { write_file(draft_file, good) }
    expect check() == mistake
    expect run_command("D1") == mistake and Clerk.shown.is_empty()
  })
}

test "exhibits are read afresh each time that the letter is checked" {
  at_desk(() => {
    Clerk.will([Visit { saves: citing }])
    process = start_command("D1")
    for scan in ["x".repeat(138), "y".repeat(137)] {
      wait(10s)
      write_file(slip_file, scan)
      process.type_text("y\n")
    }

    expect process.wait_for_exit(1m) == 0
    expect process.stdout().starts_with(
      refusal([`the exhibit "slip.pdf" is missing`])
        + offer
        + refusal(["the letter and its exhibits are 201 bytes, and the network's limit is 200"])
    )
    expect queued_exhibits() == [("slip.pdf", "y".repeat(137).into_bytes())]
  })
}

test "an exhibit that can't be read ends the run, and the draft is kept" {
  written = each(citing, good, partial)
  at_desk(() => {
    write_file(slip_file, "Signed")
    main_host().edit_disk(disk => { disk.denied = [slip_file] })
    Clerk.will([Visit { saves: written }])
    unreadable = CommandResult { exit_code: 3, stderr: "rebuttal: {slip_file}: access is denied\n" }

    expect run_command("D1", input: "y\n") == unreadable and check() == unreadable
    expect read_file(draft_file) == written and queued_letter() is none
  })
}

test "whenever an exhibit is rewritten, only a version that passes is queued" {
  rewritten = each("", "SIGNED", "x".repeat(138))
  at_desk(() => {
    write_file(slip_file, "Signed")
    process = start_editing(citing)
    process.type_text("n\n")
    (exit_code, _) = interfere_at_each_operation(process, () => write_file(slip_file, rewritten))
    expect read_file(draft_file) == citing
    if queued_exhibits() is some(queued) {
      expect exit_code == 0 and queued.size == 1
      expect queued[0].1 == "Signed".bytes
        or (rewritten == "SIGNED" and queued[0].1 == "SIGNED".bytes)
    } else {
      expect rewritten != "SIGNED"
      expect exit_code == if process.stdout().starts_with(refusal([])) { 1 } else { 3 }
    }
  })
}

test "whatever fails, a letter is never queued without its exhibit" {
  written = each(citing, good)
  at_desk(() => {
    write_file(slip_file, "Signed")
    Clerk.will([Visit { saves: partial }, Visit { saves: written }])
    _ = run_command("D1")
    attempt = simulate(() => run_command("D1"))
    if attempt.exit_code == 0 { expect queued_letter() == citing }
    if queued_exhibits() is some(queued) {
      expect written == citing and queued == [("slip.pdf", copy "Signed".bytes)]
    }

    expect read_file(slip_file) == "Signed"
  })
}
