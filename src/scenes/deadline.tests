// Nothing is queued after the deadline, and the editor doesn't open on a late dispute.
import server/scenarios { CommandResult, read_file, run_command, wait }
import ./desk {
  Clerk, Desk, FakeClerk, Visit, at_desk, bad_setup, deadline_passed, delivery_is_empty, draft_file,
  good, kept, list_disputes, nothing_was_queued, partial, queue_file, queued_letter, refusal,
  refused, say_yes, set_clock, start_and_pause, start_queuing,
}

with scenarios, Clerk = FakeClerk {}

test "the deadline ends at the clerk's midnight" {
  at_desk(Desk { variables: ["EDITOR=ed", "TZ=JST-9"] }, () => {
    Clerk.will([Visit { saves: good }])
    set_clock("2027-01-31T14:59:00Z")
    expect run_command("D1").exit_code == 0
    set_clock("2027-01-31T15:00:00Z")
    expect run_command("D2")
      == CommandResult { exit_code: 1, stderr: "rebuttal: {deadline_passed}\n" }
  })
}

test "the deadline can pass while the editor is open" {
  at_desk(() => {
    set_clock("2027-01-31T23:59:00Z")
    Clerk.will([Visit { saves: good, lasts: 2m }])
    expect run_command("D1").stdout.contains("  - {deadline_passed}\n")
    expect read_file(draft_file) == good and queued_letter() is none

    expect run_command("D1")
      == CommandResult { exit_code: 1, stderr: "rebuttal: {deadline_passed}; {kept}" }

    expect Clerk.shown.size == 1
  })
}

test "a letter that became late during the edit has its problems listed, and isn't reopened" {
  (written, problems) = each(
    (good, refusal([deadline_passed])),
    (partial, refusal([delivery_is_empty, deadline_passed])),
  )
  at_desk(() => {
    set_clock("2027-01-31T23:59:00Z")
    Clerk.will([Visit { saves: written, lasts: 2m }])
    expect run_command("D1", input: "y\n")
      == CommandResult { exit_code: 1, stdout: problems, stderr: nothing_was_queued }
    expect Clerk.shown.size == 1 and read_file(draft_file) == written
  })
}

test "the editor doesn't open after midnight has passed at `Go on without it?`" {
  at_desk(() => {
    set_clock("2027-01-31T23:59:00Z")
    process = start_and_pause(:at_go_on)
    wait(2m)
    expect say_yes(process)
      == CommandResult { exit_code: 1, stderr: "rebuttal: {deadline_passed}; {kept}" }
    expect Clerk.shown.is_empty()
  })
}

test "a yes counts on the day that it's given, up to the deadline" {
  is_late = each(false, true)
  at_desk(Desk { draft: good }, () => {
    set_clock("2027-01-30T12:00:00Z")
    process = start_queuing()
    set_clock(if is_late { "2027-02-01T00:00:00Z" } else { "2027-01-31T23:59:00Z" })
    attempt = say_yes(process)
    if is_late {
      expect attempt == refused([deadline_passed])
      expect queued_letter() is none
    } else {
      expect attempt.exit_code == 0
      expect read_file(queue_file) is some(record) and record.contains(`"queued_on":"2027-01-31"`)
    }
  })
}

test "a mistyped year doesn't remove the deadline" {
  at_desk(Desk { opened: "2072-01-05", draft: partial }, () => {
    Clerk.will([Visit { saves: good }])
    expect run_command("D1") == bad_setup(
      "disputes.csv: dispute D1 has the opening date 2072-01-05, which is after tomorrow"
    )
    expect Clerk.shown.is_empty() and read_file(draft_file) == partial and queued_letter() is none
  })
}

test "a dispute may open as late as the clerk's tomorrow, whatever the other rows say" {
  // In Japan, each of these is on 31 December.
  now = each("2027-12-30T15:00:00Z", "2027-12-31T14:59:00Z")
  opened = each("2027-12-30", "2027-12-31", "2028-01-01", "2028-01-02", "2028-12-31", "9999-12-31")
  at_desk(Desk { variables: ["EDITOR=ed", "TZ=JST-9"] }, () => {
    set_clock(now)
    list_disputes("D1,red,13.1,{opened}\nD2,red,13.1,2072-01-05\n")
    Clerk.will([Visit { saves: good }])
    attempt = run_command("D1")
    if opened <= "2028-01-01" {
      expect attempt.exit_code == 0 and queued_letter() == good
    } else {
      expect attempt.exit_code == 2 and attempt.stderr.contains(opened)
      expect Clerk.shown.is_empty() and read_file(draft_file) is none and queued_letter() is none
    }
  })
}
