// These tests run the real main on a simulated machine, whose editor follows a script.
import json
import time
import server/scenarios {
  CommandResult, move_clock, power_loss, read_file, remove_file, run_command, write_file,
}
import ./scenes/desk {
  Clerk, Desk, FakeClerk, Visit, answered_file, at_desk, citing, draft_file, good,
  goods_not_received, has_no_draft, kept, last_look, list_disputes, nothing_was_queued, partial,
  queue, queue_file, queued_exhibits, queued_letter, refused, replace_in, say_yes, set_clock,
  slip_file, start_editing, start_queuing,
}

with Clerk = FakeClerk {}

// Both networks have the code 13.1, with different sections, limits and deadlines.
const two_networks = `
  {"networks": {
    "red": {"max_bytes": 200, "reasons": {
      "13.1": {"title": "Not received", "response_days": 30, "sections": ["Receipt", "Delivery"]}}},
    "blue": {"max_bytes": 45, "reasons": {
      "13.1": {"title": "Fraud", "response_days": 10, "sections": ["Receipt"]}}}}}
  `

// `last_day` is the deadline's day in January.
table Listed | id: Str | network: Str | last_day: Int {
  red        | "R"     | "red"        | 31
  blue       | "B"     | "blue"       | 15
}

table Letter   | text: Str | suits_red: Bool | suits_blue: Bool {
  both         | good      | true            | true
  longer       | "{good}x" | true            | false
  receipt_only | partial   | false           | true
  wiped        | ""        | false           | false
}

fn Letter.suits(self, listed: Listed) -> Bool {
  if listed is :red { @suits_red } else { @suits_blue }
}

type Action =
  | finish(Listed, Letter)
  | abandon(Listed, Letter)
  | take_last_look(Listed, says_yes: Bool)
  | send(Listed)
  | delete_copy(Listed)
  | wait_eight_days

type Actions = List<Action> where it.size <= 8

data Files {
  draft: Text? = none,
  queued: Text? = none,
  queued_on: time.Date? = none,
  answered: Text? = none,
}

fn Files.is_open(self, listed: Listed, day: Int) -> Bool {
  @queued is none and @answered is none and day <= listed.last_day
}

fn Files.queue_draft(edit self, listed: Listed, day: Int) {
  @queued = @draft
  @queued_on = time.Date { year: 2027, month: 1, day }
  @answered = read_file("queue/{listed.id}.json")
}

test "a series of runs agrees with a plain model" (actions: Actions) with scenarios {
  at_desk(() => {
    write_file("rules.json", two_networks)
    list_disputes("R,red,13.1,2027-01-01\nB,blue,13.1,2027-01-05")

    var model = [Files {}, Files {}], day = 7
    for action in actions {
      (listed, written, is_finished) = match action {
        :finish(listed, written) => (listed, written, true)
        :abandon(listed, written) => (listed, written, false)
        :take_last_look(listed, says_yes) => {
          edit files = model[Int(listed)]
          asks = files.is_open(listed, day)
            and Letter.all.any(written => files.draft == written.text and written.suits(listed))
          attempt = queue(if says_yes { "y\n" } else { "\n" }, listed.id)
          expect attempt.stdout.contains(last_look) == asks
          expect attempt.exit_code == if asks and says_yes { 0 } else { 1 }

          if asks and says_yes { files.queue_draft(listed, day) }
          for other in Listed.all { expect files_of(other) == model[Int(other)] }
          continue
        }
        :send(listed) => {
          remove_file("queue/{listed.id}.json")
          model[Int(listed)].queued = none
          model[Int(listed)].queued_on = none
          continue
        }
        :delete_copy(listed) => {
          remove_file("answered/{listed.id}.json")
          model[Int(listed)].answered = none
          continue
        }
        :wait_eight_days => {
          move_clock(8 * 24h)
          day += 8
          continue
        }
      }

      edit files = model[Int(listed)]
      opens = files.is_open(listed, day)
      queues = opens and is_finished and written.suits(listed)
      visits = Clerk.shown.size
      Clerk.will([Visit { saves: written.text, exit_code: if is_finished { 0 } else { 1 } }])
      expect run_command(listed.id).exit_code == if queues { 0 } else { 1 }
      expect Clerk.shown.size == visits + Int(opens)
      if opens and files.draft is some(draft) { expect Clerk.shown[visits] == draft }

      if opens { files.draft = written.text }
      if queues { files.queue_draft(listed, day) }
      for other in Listed.all { expect files_of(other) == model[Int(other)] }
    }
  })
}

fn files_of(listed: Listed) -> Files {
  draft = read_file("drafts/{listed.id}/letter.md")
  answered = read_file("answered/{listed.id}.json")
  record = read_file("queue/{listed.id}.json") else return Files { draft, answered }
  submission = json.decode<submissions.Submission>(record)
  expect submission.dispute == listed.id and submission.network == listed.network
  Files { draft, queued: submission.letter, queued_on: submission.queued_on, answered }
}

const signed_draft = "## Order confirmation\nThe order was confirmed by email.\n\n"
  + "## Proof of delivery\nAnn signed for it.\nExhibit: slip.txt\n\nSincerely,\nThe shop\n"

const signed_slip = "Reçu: Ann Lee\n"

// This draft and its exhibit come to 151 bytes.
const signed = Desk {
  ..goods_not_received,
  needs_exhibit: ["Proof of delivery"],
  draft: signed_draft,
  exhibits: [("D1/slip.txt", signed_slip)],
}

const signed_list =
  "  - Order confirmation\n  - Proof of delivery\n  - exhibit \"slip.txt\" (15 bytes)\n"

const signed_is_offered = "Ready (151 of 10000 bytes), with:\n{signed_list}{last_look}"

test "a yes queues the kept draft once, with no editor, just as an ordinary run does"
    with scenarios {
  exhibits: List<(Text, Text)> = [("CB%2F7/slip.txt", signed_slip)]
  at_desk(Desk { ..signed, id: "CB/7", limit: 151, exhibits }, () => {
    contents = "(151 of 151 bytes), with:\n{signed_list}"
    expect queue("y\n", "CB/7")
      == CommandResult { stdout: "Ready {contents}{last_look}Queued queue/CB%2F7.json {contents}" }
    expect queue("y\n", "CB/7") == CommandResult {
      exit_code: 1,
      stderr: "rebuttal: dispute CB/7 is already queued, in queue/CB%2F7.json\n",
    }

    files = ["queue/CB%2F7.json", "answered/CB%2F7.json"]
    saved = files.map(file => read_file(file))
    for file in files { remove_file(file) }
    expect run_command("CB/7").exit_code == 0
    expect files.map(file => read_file(file)) == saved
  })
}

test "any other reply asks again, without the list" with scenarios {
  unclear = each("maybe", "ye", "y n", "yes please")
  yes = each(" YES \n", "Y\r\n", "\tyes")
  at_desk(Desk { ..signed, variables: [] }, () => {
    expect queue("{unclear}\n{yes}") == CommandResult {
      stdout: "{signed_is_offered}{last_look}"
        + "Queued queue/D1.json (151 of 10000 bytes), with:\n{signed_list}",
    }
  })
}

test "no, Enter alone and the end of input queue nothing" with scenarios {
  (input, rest) = each(
    ("n\ny\n", ""),
    (" No \ny\n", ""),
    ("\ny\n", ""),
    ("  \ny\n", ""),
    ("", "\n"),
    ("maybe\n", "{last_look}\n"),
  )
  at_desk(signed, () => {
    expect queue(input) == CommandResult {
      exit_code: 1,
      stdout: "{signed_is_offered}{rest}",
      stderr: nothing_was_queued,
    }

    expect read_file(queue_file) is none and read_file(answered_file) is none
  })
}

test "going on without leftover text is no yes to queuing" with scenarios {
  (input, rest) =
    each(("\n\ny\n", signed_is_offered), ("y\n", "{signed_is_offered}\n"), ("n\ny\n", ""))
  at_desk(signed, () => {
    write_file("drafts/D1/left.md", "Newer words\n")
    expect queue(input) == CommandResult {
      exit_code: 1,
      stdout: "An interrupted run left text that may be newer than the draft:\n"
        + "  - drafts/D1/left.md\n"
        + "To work from it, move it to {draft_file}. If you don't need it, delete it.\n"
        + "A swap file has to be recovered by its editor first, as in: vim -r FILE\n"
        + "Go on without it? [Y/n] {rest}",
      stderr: nothing_was_queued,
    }

    expect queued_letter() is none and read_file("drafts/D1/left.md") == "Newer words\n"
  })
}

test "a draft that has problems, or is missing, isn't offered" with scenarios {
  at_desk(signed, () => {
    write_file(draft_file, signed_draft.replace("The order was confirmed by email.\n", ""))
    write_file("exhibits/D1/invoice.txt", "Invoice 1042\n")
    expect queue("y\n") == refused([
      `the section "## Order confirmation" is empty`,
      `the exhibit "invoice.txt" isn't cited`,
    ])

    remove_file(draft_file)
    expect queue("y\n") == CommandResult { exit_code: 1, stderr: has_no_draft }
    expect queued_letter() is none
  })
}

test "--queue has an ordinary run's refusals" with scenarios {
  at_desk(Desk { draft: good }, () => {
    match each("open", "answered", "late", "mistaken") {
      "open" => _ = start_editing(good)
      "answered" => write_file(answered_file, "earlier")
      "late" => set_clock("2027-02-01T12:00:00Z")
      else => replace_in("rules.json", "red", "blue")
    }

    attempt = queue("y\n")
    expect attempt == run_command("D1") and attempt.exit_code != 0 and attempt.stdout == ""
    expect queued_letter() is none
  })
}

test "--check and --queue can't be given together" with scenarios {
  at_desk(signed, () => {
    attempt = run_command(each("--check --queue D1", "--queue D1 --check"), input: "y\n")
    expect attempt.exit_code == 2 and attempt.stdout == "" and queued_letter() is none
    expect attempt.stderr.contains("--check") and attempt.stderr.contains("--queue")
    expect run_command("--help").stdout.contains("--queue")
  })
}

fn held_back(what: Str) -> CommandResult {
  why = "nothing was queued, since {what} was changed while the question waited"
  CommandResult { exit_code: 1, stderr: "rebuttal: {why}; {kept}" }
}

test "a yes doesn't cover a draft that was changed after it was listed" with scenarios {
  rewritten: Str? = each(none, partial, "## Receipt\nAttached.\n## Delivery\nSIGNED FOR.\n")
  at_desk(Desk { draft: good }, () => {
    process = start_queuing()
    if rewritten is some(text) { write_file(draft_file, text) } else { remove_file(draft_file) }

    var expected = held_back("the draft")
    if rewritten is none { expected.stderr = expected.stderr.replace("; {kept}", "\n") }
    expect say_yes(process) == expected
    expect queued_letter() is none and read_file(draft_file) == rewritten
  })
}

test "a yes doesn't cover exhibits that were changed after they were listed" with scenarios {
  (file, contents, expected) = each(
    (slip_file, "SIGNED", held_back("an exhibit")),
    (slip_file, "Signed twice", held_back("an exhibit")),
    (slip_file, "", refused([`the exhibit "slip.pdf" is empty`])),
    ("exhibits/D1/new.pdf", "Invoice", refused([`the exhibit "new.pdf" isn't cited`])),
  )
  at_desk(Desk { draft: citing }, () => {
    write_file(slip_file, "Signed")
    process = start_queuing()
    write_file(file, contents)
    expect say_yes(process) == expected and queued_letter() is none
  })
}

test "a signal at the question queues nothing" with scenarios {
  at_desk(Desk { draft: good }, () => {
    process = start_queuing()
    process.type_text("y")
    process.signal(each(:int, :hup, :term))
    expect process.wait_for_exit(1m) is some(exit_code) and exit_code != 0
    expect queued_letter() is none and read_file(draft_file) == good
  })
}

test "whatever fails, --queue leaves the draft alone and queues nothing without a yes"
    with scenarios {
  reply = each("y\n", "\n")
  at_desk(() => {
    Clerk.will([Visit { saves: citing }])
    _ = run_command("D1")
    write_file(slip_file, "Signed")
    attempt = simulate(() => run_command("--queue D1", input: reply))
    power_loss()
    expect read_file(draft_file) == citing and Clerk.shown.size == 1
    if attempt.exit_code == 0 { expect queued_letter() == citing }
    if queued_exhibits() is some(queued) {
      expect reply == "y\n" and queued == [("slip.pdf", copy "Signed".bytes)]
    }

    if read_file(answered_file) is some(answered) { expect read_file(queue_file) == answered }
  })
}
