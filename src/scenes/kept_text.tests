// What the clerk wrote is never thrown away.
import server/scenarios {
  CommandResult, power_loss, read_file, remove_file, run_command, set_disk_fault, start_command,
  wait, write_file,
}
import ./desk {
  Clerk, Desk, FakeClerk, Visit, answered_file, at_desk, delivery_is_empty, draft_file, good, kept,
  nothing_was_queued, offer, partial, queue_file, queued_letter, refusal, start_editing,
}

with scenarios, Clerk = FakeClerk {}

test "a letter that fails is kept, and the next run starts from it" {
  at_desk(() => {
    Clerk.will([Visit { saves: partial }, Visit { saves: good }])
    expect run_command("D1") == CommandResult {
      exit_code: 1,
      stdout: "{refusal([delivery_is_empty])}{offer}\n",
      stderr: nothing_was_queued,
    }

    expect read_file(draft_file) == partial and queued_letter() is none

    expect run_command("D1").exit_code == 0
    expect Clerk.shown[1] == partial
  })
}

test "a draft that can't be read isn't replaced by the template" {
  at_desk(() => {
    latin_1: List<u8> = ['c', 'a', 'f', 0xe9]
    write_file(draft_file, latin_1)
    expect run_command("D1")
      == CommandResult { exit_code: 3, stderr: "rebuttal: {draft_file}: it isn't UTF-8 text\n" }
    expect scenarios.read_file_bytes(draft_file) == latin_1 and Clerk.shown.is_empty()
  })
}

test "a letter that isn't saved as UTF-8 isn't queued, and doesn't cost the earlier draft" {
  at_desk(() => {
    earlier = "## Receipt\nPaid £59.\n## Delivery\n"
    write_file(draft_file, earlier)

    // In Latin-1, these are a pound sign and a no-break space, which is no body.
    latin_1 = concat(["## Receipt\nPaid ", [0xa3], "59.\n## Delivery\n", [0xa0]])
    Clerk.will([Visit { saves_bytes: latin_1 }, Visit {}])
    problem = "line 2 has \u{fffd} in place of a lost character; retype each one, and save as UTF-8"
    asked = refusal([problem]) + offer
    expect run_command("D1", input: "y\nn\n") == CommandResult {
      exit_code: 1,
      stdout: "The draft from before this edit is in {draft_file}.1.\n{asked}{asked}",
      stderr: nothing_was_queued,
    }

    expect queued_letter() is none
    expect read_file("{draft_file}.1") == earlier and read_file("{draft_file}.2") is none
  })
}

test "a change to the draft while the question waits isn't saved over" {
  is_deleted = each(false, true)
  at_desk(() => {
    Clerk.will([Visit { saves: partial }, Visit {}])
    process = start_command("D1")
    wait(10s)
    if is_deleted { remove_file(draft_file) } else { write_file(draft_file, good) }
    process.type_text("y\nn\n")
    _ = process.wait_for_exit(1m)

    expected = if is_deleted { partial } else { good }
    expect Clerk.shown[1] == expected and read_file(draft_file) == expected
  })
}

test "a change to the draft while the editor is open is kept, and nothing is queued" {
  at_desk(() => {
    process = start_editing(good)
    write_file(draft_file, "From another window.")
    exit_code = process.wait_for_exit(2h)
    expect read_file("{draft_file}.1") == "From another window." and read_file(draft_file) == good
    expect exit_code == 1 and queued_letter() is none
    expect process.stderr()
      == "rebuttal: nothing was queued, since the draft was changed while the editor was open; "
        + "that version is in {draft_file}.1; {kept}"
  })
}

test "a draft that's deleted, or given the editor's own text, is no conflict" {
  is_deleted = each(false, true)
  at_desk(Desk { draft: partial }, () => {
    process = start_editing(good)
    if is_deleted { remove_file(draft_file) } else { write_file(draft_file, good) }
    expect process.wait_for_exit(2h) == 0
    expect queued_letter() == good and read_file("{draft_file}.1") is none
  })
}

test "an editor that ends in an error queues nothing, and what it saved is kept" {
  at_desk(() => {
    Clerk.will([Visit { saves: good, exit_code: 1 }, Visit { exit_code: 1 }])
    for _ in 0..2 {
      expect run_command("D1") == CommandResult {
        exit_code: 1,
        stderr: "rebuttal: nothing was queued, since the editor exited with code 1; {kept}",
      }

      expect read_file(draft_file) == good and queued_letter() is none
    }
  })
}

test "an editor that fails partway through a save doesn't cost the earlier draft" {
  at_desk(Desk { draft: good }, () => {
    Clerk.will([Visit { saves: "## Rec", exit_code: 1 }, Visit { saves: "", exit_code: 1 }])
    for number in 1..=2 {
      expect run_command("D1") == CommandResult {
        exit_code: 1,
        stderr: "rebuttal: nothing was queued, since the editor exited with code 1; "
          + "the text from before this edit is in {draft_file}.{number}; {kept}",
      }
    }

    expect read_file("{draft_file}.1") == good and read_file("{draft_file}.2") == "## Rec"
    expect read_file(draft_file) == ""
  })
}

test "a signal queues nothing, and what was saved is kept" {
  at_desk(() => {
    process = start_editing(good)
    process.signal(each(:hup, :term))
    _ = process.wait_for_exit(1m)
    expect process.stderr()
      == "rebuttal: nothing was queued, since the editor was interrupted; {kept}"
    expect read_file(draft_file) == good and queued_letter() is none
  })
}

test "text that can't be saved is printed" {
  at_desk(() => {
    process = start_editing(good)
    set_disk_fault(:full)
    expect process.wait_for_exit(2h) == 3
    expect process.stdout() == "{good}\n" and queued_letter() is none
  })
}

test "whatever else fails, a failed editor doesn't cost the earlier draft" {
  at_desk(() => {
    Clerk.will([Visit { saves: partial }, Visit { saves: "## Rec", exit_code: 1 }])
    _ = run_command("D1")
    _ = simulate(() => run_command("D1"))
    power_loss()
    draft = read_file(draft_file)
    expect draft == partial or (draft == "## Rec" and read_file("{draft_file}.1") == partial)
    expect queued_letter() is none
  })
}

test "whatever fails, a draft survives and only a whole letter that passed is queued" {
  edited = each(good, "{partial}\n")
  at_desk(() => {
    Clerk.will([Visit { saves: partial }])
    _ = run_command("D1")

    Clerk.will([Visit { saves: edited }])
    attempt = simulate(() => run_command("D1"))
    power_loss()
    draft = read_file(draft_file)
    expect draft == partial or draft == edited
    if attempt.exit_code == 0 { expect queued_letter() == good }
    if queued_letter() is some(queued) { expect queued == good and draft == good }
    if read_file(answered_file) is some(answered) { expect read_file(queue_file) == answered }
    if attempt.exit_code == 0 and read_file(answered_file) is none {
      expect attempt.stderr.contains("its copy couldn't be saved")
    }

    Clerk.will([Visit { saves: good }])
    _ = run_command("D1", input: "y\n")
    expect queued_letter() == good
  })
}
