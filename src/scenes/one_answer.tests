// A dispute is answered once, however many clerks try, and answered/ has a copy of that answer.
import server/scenarios {
  CommandResult, check_concurrent, read_file, remove_file, run_command, start_command, write_file,
}
import ./desk {
  Clerk, Desk, FakeClerk, Pause, Visit, answered_file, at_desk, check, draft_file, good,
  good_is_queued, good_is_ready, interfere_at_each_operation, is_answered_already,
  is_open_elsewhere, is_queued_already, partial, queue, queue_file, queued_letter, say_yes,
  set_clock, set_mode, start_and_pause, start_editing, start_queuing,
}

with scenarios, Clerk = FakeClerk {}

test "a letter that the sender has taken isn't queued again" {
  at_desk(() => {
    Clerk.will([Visit { saves: good }])
    expect run_command("D1").exit_code == 0
    sent = read_file(queue_file)
    remove_file(queue_file)

    expect run_command("D1") == CommandResult { exit_code: 1, stderr: is_answered_already }
    expect Clerk.shown.size == 1 and queued_letter() is none
    expect read_file(answered_file) == sent
  })
}

test "an earlier answer is reported before the editor opens, late or not" {
  (id, name) = each(("D1", "D1.json"), ("CB/7", "CB%2F7.json"))
  opened = each("2027-01-05", "2020-01-01")
  (folders, message) = each(
    ("answered", "already answered, in answered"),
    ("queue", "already queued, in queue"),
    ("queue answered", "already queued, in queue"),
  )
  at_desk(Desk { id, opened }, () => {
    for folder in folders.words() { write_file("{folder}/{name}", "earlier") }
    expect run_command(id)
      == CommandResult { exit_code: 1, stderr: "rebuttal: dispute {id} is {message}/{name}\n" }
    expect Clerk.shown.is_empty()
  })
}

test "deleting both files lets the clerk answer again" {
  at_desk(() => {
    Clerk.will([Visit { saves: good }, Visit { saves: "{good}Again." }])
    _ = run_command("D1")
    remove_file(queue_file)
    remove_file(answered_file)
    expect run_command("D1").exit_code == 0
    expect queued_letter() == "{good}Again." and read_file(answered_file) == read_file(queue_file)
  })
}

test "a letter whose copy can't be saved stays queued, with a warning" {
  at_desk(() => {
    write_file("answered/D2.json", "earlier")
    set_mode("answered", 0o555)
    Clerk.will([Visit { saves: good }])
    expect run_command("D1") == CommandResult {
      stdout: good_is_queued,
      stderr: "rebuttal: warning: the letter is queued, but its copy couldn't be saved as "
        + "{answered_file} ({answered_file}: access is denied), so once it's sent, "
        + "nothing stops a second answer\n",
    }

    expect queued_letter() == good
  })
}

test "whenever a signal comes or the sender takes the letter, it has its copy" {
  is_signal = each(false, true)
  at_desk(() => {
    process = start_editing(good)
    (_, taken) = interfere_at_each_operation(process, () => {
      if is_signal { process.signal(:term) }
      sent = read_file(queue_file)
      if not is_signal and sent is not none { remove_file(queue_file) }
      sent
    })

    expect read_file(answered_file) == (read_file(queue_file) else (taken else none))
  })
}

test "one clerk at a time has a dispute, and the others stay free" {
  at_desk(() => {
    first = start_editing(good)
    expect run_command("D1") == CommandResult { exit_code: 1, stderr: is_open_elsewhere }

    Clerk.will([Visit { saves: "{good}For D2.\n" }])
    expect run_command("D2").exit_code == 0
    expect first.wait_for_exit(2h) == 0
    expect queued_letter() == good
  })
}

test "the dispute stays open while the question waits, and can still be checked" {
  at_desk(Desk { draft: good }, () => {
    process = start_queuing()
    is_open = CommandResult { exit_code: 1, stderr: is_open_elsewhere }
    expect run_command("D1") == is_open and queue("y\n") == is_open
    expect check() == CommandResult { stdout: good_is_ready }
    expect say_yes(process).exit_code == 0 and queued_letter() == good
  })
}

test "of three clerks who answer at once, one has the letter and the draft" {
  at_desk(() => {
    Clerk.will(["a", "b", "c"].map(name => Visit { saves: "{good}{name}", lasts: 1m }))
    runs = simulate(only: [], () => {
      started = [start_command("D1"), start_command("D1"), start_command("D1")]
      started.map(process => process.wait_for_exit(1h) else panic("the run ends"))
    })

    expect runs.sorted() == [0, 1, 1] and Clerk.shown.size == 1
    expect queued_letter() == "{good}a" and read_file(draft_file) == "{good}a"
  })
}

test "of three clerks who say yes or edit at once, one queues a letter" {
  at_desk(Desk { draft: good }, () => {
    Clerk.will([Visit { saves: "{good}Edited." }])
    runs = simulate(only: [], () => {
      started = ["--queue D1", "D1", "--queue D1"].map(line => start_command(line))
      for process in started { process.type_text("y\n") }
      started.map(process => process.wait_for_exit(1h) else panic("the run ends"))
    })

    expect runs.sorted() == [0, 1, 1]
    expect queued_letter() == if runs[1] == 0 { "{good}Edited." } else { good }
    expect read_file(draft_file) == queued_letter()
  })
}

test "two runs at once act as if one ran after the other" {
  second = each("D1", "D2")
  at_desk(() => {
    Clerk.will([Visit { saves: good }])
    check_concurrent("D1", second, busy: ["is open in another run"])
  })
}

// On a network drive, the lock may not keep out a clerk on another machine.
test "a letter that was queued while the editor was open isn't replaced" {
  at_desk(() => {
    process = start_editing(good)
    write_file(queue_file, "theirs")
    expect process.wait_for_exit(2h) == 3 and process.stdout() == ""
    expect read_file(queue_file) == "theirs" and read_file(draft_file) == good
    expect read_file(answered_file) is none
  })
}

test "a dispute that was answered while the editor was open isn't queued" {
  is_sent = each(false, true)
  at_desk(() => {
    process = start_editing(good)
    write_file(answered_file, "theirs")
    if not is_sent { write_file(queue_file, "theirs") }
    expect process.wait_for_exit(2h) == 1 and process.stdout() == ""
    expect process.stderr() == if is_sent { is_answered_already } else { is_queued_already }
    expect read_file(queue_file) == if is_sent { none } else { some("theirs") }
    expect read_file(answered_file) == "theirs" and read_file(draft_file) == good
  })
}

test "a dispute that was answered while the question waited isn't queued" {
  (file, exit_code) = each((answered_file, u8(1)), (queue_file, u8(3)))
  at_desk(Desk { draft: good }, () => {
    process = start_queuing()
    write_file(file, "theirs")
    attempt = say_yes(process)
    expect attempt.exit_code == exit_code and attempt.stdout == ""
    for other in [answered_file, queue_file] {
      expect read_file(other) == if other == file { some("theirs") } else { none }
    }
  })
}

test "the editor doesn't reopen on a dispute that was answered elsewhere" {
  at_desk(() => {
    process = start_and_pause(:at_reopen)
    write_file(answered_file, "theirs")
    expect say_yes(process) == CommandResult { exit_code: 1, stderr: is_answered_already }
    expect Clerk.shown.size == 1 and read_file(draft_file) == partial
  })
}

test "a yes to going on gets the refusal that a new run would" {
  (pause, command) = each((Pause.at_reopen, "D1"), (:at_go_on, "D1"), (:at_go_on, "--queue D1"))
  (is_late, is_queued, is_answered) = (each(false, true), each(false, true), each(false, true))
  at_desk(() => {
    process = start_and_pause(pause, command)
    draft = read_file(draft_file)
    visits = Clerk.shown.size
    set_clock(if is_late { "2027-02-01T00:00:00Z" } else { "2027-01-31T23:50:00Z" })
    if is_queued { write_file(queue_file, "theirs") }
    if is_answered { write_file(answered_file, "theirs") }

    if is_late or is_queued or is_answered {
      attempt = say_yes(process)
      expect attempt.exit_code == 1 and attempt == run_command(command)
      expect Clerk.shown.size == visits and read_file(draft_file) == draft
    } else {
      process.type_text("y\ny\n")
      expect process.wait_for_exit(1m) == 0 and queued_letter() == good
    }
  })
}
