// The queue of letters that are waiting to be submitted, with one file in queue/ for each dispute.
import io
import json { Json }
import system
import time
import zone
import ./checks { Case, Problem }
import ./letter

// The letter and its record share a file, so a crash can't leave one without the other.
pub data Submission {
  dispute: Text,
  network: Text,
  reason_code: Text,
  queued_on: time.Date,
  sections_supplied: List<Text>,
  letter: Text,
}

Submission is Json { is_saved = true }

pub type Outcome = queued(Submission) | refused(List<Problem>)

pub fn path(case: Case) -> Path {
  // A Path's bytes have /./ around each name that comes from data.
  claim result.is_valid() and result.bytes == "queue/./" + case.dispute.id.url_coded() + ".json"

  name = "{case.dispute.file_name()}.json"
  "queue/{name}"
}

pub fn answered_path(case: Case) -> Path {
  claim result.is_valid() and result.bytes == "answered/./" + case.dispute.id.url_coded() + ".json"

  name = "{case.dispute.file_name()}.json"
  "answered/{name}"
}

// One dispute's letter never takes another's place in the queue, and a dispute has only one place,
// even if its details or its rules have changed.
pub proof fn each_dispute_has_its_own_file(one: Case, other: Case) {
  claim (path(one) == path(other)) == (one.dispute.id == other.dispute.id)
}

pub fn is_queued(case: Case) -> Bool {
  claim if succeeds {
    last io.exists(path(case)) returned found and result == found
  }

  io.exists(path(case))
}

// Returns the date in the machine's own zone.
pub fn today() -> time.Date {
  claim if succeeds {
    last system.time_zone returned setting
      and last Clock.now returned now
      and zone.local(setting) returns here
      and result == here.to_local(now).date
  }

  zone.local(system.time_zone()).to_local(Clock.now()).date
}

// Every field of the submission is true of this case and this letter, queued on this day.
spec fn records(submission: Submission, case: Case, text: Str, day: time.Date) -> Bool {
  submission.dispute == case.dispute.id
    and submission.network == case.dispute.network
    and submission.reason_code == case.dispute.reason_code
    and submission.queued_on == day
    and submission.letter == text
    and every title: Text {
      submission.sections_supplied.has(title)
        == letter.is_filled_before(text.lines(), title, text.lines().size)
    }
}

// Queues the letter if it passes. The date is read here, since editing can run past the deadline.
pub fn submit(case: Case, text: Str) -> Outcome {
  claim before write(_, submission) {
    last today returned day
      and checks.may_queue(case, text, day)
      and records(submission, case, text, day)
  }

  claim before write(file, _) { file == path(case) }

  // Whoever sends the letter never finds a required section missing from its record.
  claim before write(_, submission) {
    every title in case.rules.reason.sections { submission.sections_supplied.has(title) }
  }

  claim (succeeds and result is :queued(_)) == (write returned _)
  claim if succeeds and result is :queued(submission) { write(_, submission) returned _ }
  claim if succeeds and result is :refused(_) {
    last today returned day and not checks.may_queue(case, text, day)
  }

  claim never uses files except [files.read, io.make_folders, write]

  io.make_folders("queue")
  queued_on = today()
  problems = case.problems(text, queued_on)
  if not problems.is_empty() { return :refused(problems) }

  submission = Submission {
    dispute: case.dispute.id,
    network: case.dispute.network,
    reason_code: case.dispute.reason_code,
    queued_on,
    sections_supplied: letter.filled_sections(text.lines()),
    letter: text,
  }

  write(path(case), submission)
  :queued(submission)
}

// `io.save_new` never replaces a file, so of two clerks who answer a dispute, only one succeeds.
// This doesn't wait for another writer, since the deadline could pass meanwhile.
fn write(file: Path, submission: Submission) {
  claim before io.save_new(target, contents, _) {
    target == file and json.try_decode<Submission>(contents) == submission
  }

  claim before io.save_new(_, _, wait) { wait == 0s and not io.save_new called }
  claim succeeds == (io.save_new returned _)
  claim never uses files except [io.save_new]

  io.save_new(file, json.encode(submission), wait: 0s)
}
