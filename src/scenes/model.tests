// Generated series of runs, against a plain model of each dispute's files.
import json
import time
import server/scenarios { move_clock, read_file, remove_file, run_command, write_file }
import ../submissions
import ./desk { Clerk, FakeClerk, Visit, at_desk, good, last_look, list_disputes, partial, queue }

with scenarios, Clerk = FakeClerk {}

// Both networks have the code 13.1, with different sections, limits and deadlines.
const two_networks = `
  {"networks": {
    "red": {"max_bytes": 200, "reasons": {
      "13.1": {"title": "Not received", "response_days": 30, "sections": ["Receipt", "Delivery"]}}},
    "blue": {"max_bytes": 45, "reasons": {
      "13.1": {"title": "Fraud", "response_days": 10, "sections": ["Receipt"]}}}}}
  `

// `last_day` is the deadline's day in January.
table Listed | id: Str | network: Str | last_day: Int {
  red        | "R"     | "red"        | 31
  blue       | "B"     | "blue"       | 15
}

table Letter   | text: Str | suits_red: Bool | suits_blue: Bool {
  both         | good      | true            | true
  longer       | "{good}x" | true            | false
  receipt_only | partial   | false           | true
  wiped        | ""        | false           | false
}

fn Letter.suits(self, listed: Listed) -> Bool {
  if listed is :red { @suits_red } else { @suits_blue }
}

type Action =
  | finish(Listed, Letter)
  | abandon(Listed, Letter)
  | take_last_look(Listed, says_yes: Bool)
  | send(Listed)
  | delete_copy(Listed)
  | wait_eight_days

type Actions = List<Action> where it.size <= 8

data Files {
  draft: Text? = none,
  queued: Text? = none,
  queued_on: time.Date? = none,
  answered: Text? = none,
}

fn Files.is_open(self, listed: Listed, day: Int) -> Bool {
  @queued is none and @answered is none and day <= listed.last_day
}

fn Files.queue_draft(edit self, listed: Listed, day: Int) {
  @queued = @draft
  @queued_on = time.Date { year: 2027, month: 1, day }
  @answered = read_file("queue/{listed.id}.json")
}

fn files_of(listed: Listed) -> Files {
  draft = read_file("drafts/{listed.id}/letter.md")
  answered = read_file("answered/{listed.id}.json")
  record = read_file("queue/{listed.id}.json") else return Files { draft, answered }
  submission = json.decode<submissions.Submission>(record)
  expect submission.dispute == listed.id and submission.network == listed.network
  Files { draft, queued: submission.letter, queued_on: submission.queued_on, answered }
}

test "a series of runs agrees with a plain model" (actions: Actions) {
  at_desk(() => {
    write_file("rules.json", two_networks)
    list_disputes("R,red,13.1,2027-01-01\nB,blue,13.1,2027-01-05")

    var model = [Files {}, Files {}], day = 7
    for action in actions {
      (listed, written, is_finished) = match action {
        :finish(listed, written) => (listed, written, true)
        :abandon(listed, written) => (listed, written, false)
        :take_last_look(listed, says_yes) => {
          edit files = model[Int(listed)]
          asks = files.is_open(listed, day)
            and Letter.all.any(written => files.draft == written.text and written.suits(listed))
          attempt = queue(if says_yes { "y\n" } else { "\n" }, listed.id)
          expect attempt.stdout.contains(last_look) == asks
          expect attempt.exit_code == if asks and says_yes { 0 } else { 1 }

          if asks and says_yes { files.queue_draft(listed, day) }
          for other in Listed.all { expect files_of(other) == model[Int(other)] }
          continue
        }
        :send(listed) => {
          remove_file("queue/{listed.id}.json")
          model[Int(listed)].queued = none
          model[Int(listed)].queued_on = none
          continue
        }
        :delete_copy(listed) => {
          remove_file("answered/{listed.id}.json")
          model[Int(listed)].answered = none
          continue
        }
        :wait_eight_days => {
          move_clock(8 * 24h)
          day += 8
          continue
        }
      }

      edit files = model[Int(listed)]
      opens = files.is_open(listed, day)
      queues = opens and is_finished and written.suits(listed)
      visits = Clerk.shown.size
      Clerk.will([Visit { saves: written.text, exit_code: if is_finished { 0 } else { 1 } }])
      expect run_command(listed.id).exit_code == if queues { 0 } else { 1 }
      expect Clerk.shown.size == visits + Int(opens)
      if opens and files.draft is some(draft) { expect Clerk.shown[visits] == draft }

      if opens { files.draft = written.text }
      if queues { files.queue_draft(listed, day) }
      for other in Listed.all { expect files_of(other) == model[Int(other)] }
    }
  })
}
