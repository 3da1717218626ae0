// The queue of letters that are waiting to be submitted, with one file in queue/ for each dispute.
// The sender takes that file away, so a copy in answered/ is the lasting record of the answer.
import io
import json { Json }
import time
import ./calendar
import ./checks { Case, Problem }
import ./exhibits { Exhibit }
import ./folders
import ./letter

// The letter, its exhibits and its record share a file, so a crash can't leave one without the
// rest.
pub data Submission {
  dispute: Text,
  network: Text,
  reason_code: Text,
  queued_on: time.Date,
  sections_supplied: List<Text>,
  letter: Text,
  exhibits: List<Exhibit> = [],  // Files from before there were exhibits don't have this.
}

Submission is Json { is_saved = true }

// The bytes that count toward the network's limit.
pub fn Submission.size(self) -> Int {
  @letter.size + @exhibits.sum(exhibit => exhibit.contents.size)
}

pub type Verdict = ready(Submission) | refused(List<Problem>)

pub type Outcome =
  | queued(Submission, copy_error: io.Error?)  // It stays queued if its copy can't be saved.
  | refused(List<Problem>)
  | exhibits_changed
  | already_answered

fn path_in(folder: Path, case: Case) -> Path {
  name = "{case.dispute.file_name()}.json"
  "{folder}/{name}"
}

pub fn queued_path(case: Case) -> Path {
  // A Path's bytes have /./ around each name that comes from data.
  claim result.is_valid() and result.bytes == "queue/./" + case.dispute.id.url_coded() + ".json"

  path_in(folders.queue, case)
}

pub fn answered_path(case: Case) -> Path {
  claim result.is_valid() and result.bytes == "answered/./" + case.dispute.id.url_coded() + ".json"

  path_in(folders.answered, case)
}

// One dispute's letter never takes another's place in the queue, and a dispute has only one place,
// even if its details or its rules have changed.
pub proof fn each_dispute_has_its_own_file(one: Case, other: Case) {
  claim (queued_path(one) == queued_path(other)) == (one.dispute.id == other.dispute.id)
  claim (answered_path(one) == answered_path(other)) == (one.dispute.id == other.dispute.id)
  claim answered_path(one) != queued_path(other)
}

pub fn is_queued(case: Case) -> Bool {
  claim if succeeds {
    last io.exists(queued_path(case)) returned found and result == found
  }

  io.exists(queued_path(case))
}

pub fn is_answered(case: Case) -> Bool {
  claim if succeeds {
    last io.exists(answered_path(case)) returned found and result == found
  }

  io.exists(answered_path(case))
}

// Every field of the submission is true of this case and this letter, queued on this day.
spec fn records(submission: Submission, case: Case, text: Str, day: time.Date) -> Bool {
  submission.dispute == case.dispute.id
    and submission.network == case.dispute.network
    and submission.reason_code == case.dispute.reason_code
    and submission.queued_on == day
    and submission.letter == text
    and every title: Text {
      submission.sections_supplied.has(title)
        == letter.is_filled_before(text.lines(), title, text.lines().size)
    }
}

// The submission has just the exhibits that its letter cites, none empty, and is within the limit.
spec fn is_sendable(submission: Submission, case: Case) -> Bool {
  (every name: Text {
    submission.exhibits.any(exhibit => exhibit.name == name)
      == letter.cites_exhibit(submission.letter.lines(), name)
  })
    and (every exhibit in submission.exhibits { exhibit.contents.size > 0 })
    and submission.letter.size + submission.exhibits.sum(exhibit => exhibit.contents.size)
      <= case.rules.max_bytes
}

// Checks the letter and its exhibits, and returns what would be queued if it passes. The date is
// read here, since editing can run past the deadline.
pub fn review(case: Case, text: Str) -> Verdict {
  claim if succeeds {
    last calendar.today returned day
      and last exhibits.measure(case.dispute) returned sizes
      and (result is :ready(_)) == checks.may_queue(case, text, sizes, day)
  }

  claim if succeeds and result is :ready(submission) {
    last calendar.today returned day and records(submission, case, text, day)
  }

  claim if succeeds and result is :ready(submission) { is_sendable(submission, case) }
  claim if succeeds and result is :ready(submission) {
    last exhibits.load(case.dispute, names, _) returned loaded
      and submission.exhibits == loaded
      and names == letter.cited_before(text.lines(), text.lines().size)
  }

  // An exhibit that's too large to send is never read.
  claim before exhibits.load(_, _, sizes) { checks.fits(case, text, sizes) }

  claim never uses files except [files.read]

  sizes = exhibits.measure(case.dispute)
  problems = case.problems(text, sizes, calendar.today())
  if not problems.is_empty() { return :refused(problems) }

  lines = text.lines()
  loaded = exhibits.load(case.dispute, letter.citations(lines), sizes)

  // Reading from a slow drive can run past the deadline too.
  queued_on = calendar.today()
  if case.missed_deadline(queued_on) is some(deadline) { return :refused([:late(deadline)]) }

  :ready(Submission {
    dispute: case.dispute.id,
    network: case.dispute.network,
    reason_code: case.dispute.reason_code,
    queued_on,
    sections_supplied: letter.filled_sections(lines),
    letter: text,
    exhibits: loaded,
  })
}

// Queues the letter if it passes. If the clerk has approved its exhibits, it's only queued with
// those very bytes.
pub fn submit(case: Case, text: Str, approved: [Exhibit]? = none) -> Outcome {
  claim before write(_, submission) {
    last calendar.today returned day
      and last exhibits.measure(case.dispute) returned sizes
      and checks.may_queue(case, text, sizes, day)
      and records(submission, case, text, day)
  }

  claim before write(_, submission) {
    is_sendable(submission, case)
      and last exhibits.load(case.dispute, _, _) returned loaded
      and submission.exhibits == loaded
  }

  claim before write(_, submission) {
    if approved is some(listed) { submission.exhibits == listed }
  }

  claim before write(file, _) { file == queued_path(case) }

  // Whoever sends the letter never finds a required section missing from its record.
  claim before write(_, submission) {
    every title in case.rules.reason.sections { submission.sections_supplied.has(title) }
  }

  // Nor do they find a section with no name.
  claim before write(_, submission) { not submission.sections_supplied.has("") }

  claim (succeeds and result is :queued(_, _)) == (write returned _)
  claim if succeeds and result is :queued(submission, _) { write(_, submission) returned _ }
  claim if succeeds and result is :refused(_) {
    last calendar.today returned day
      and last exhibits.measure(case.dispute) returned sizes
      and not checks.may_queue(case, text, sizes, day)
  }

  claim if succeeds and result is :exhibits_changed {
    approved is some(listed) and last exhibits.load returned loaded and loaded != listed
  }

  claim if succeeds and result is :already_answered { is_answered(case) returned true }

  // A copy is only saved once the same bytes are in the queue.
  claim before io.save_new(file, contents, _) {
    file == queued_path(case)
      or (file == answered_path(case) and io.save_new(queued_path(case), contents, _) returned _)
  }

  claim if succeeds and result is :queued(_, copy_error) {
    (copy_error is none) == (io.save_new(answered_path(case), _, _) returned _)
  }

  claim after write returned contents { keep_copy(case, contents) called }
  claim never uses files except [files.read, io.make_folders, write, keep_copy]

  // Otherwise exhibits on a drive that went away during the edit would be listed as missing.
  folders.check()
  io.make_folders(folders.queue)
  submission = match review(case, text) {
    :ready(passed) => passed
    :refused(problems) => return :refused(problems)
  }

  if approved is some(listed) and submission.exhibits != listed { return :exhibits_changed }

  // On a network drive, another machine's letter may have been queued and sent since the run began.
  if is_answered(case) { return :already_answered }

  // This comes last, since a drive that has gone away seems to have no exhibits and no answer.
  folders.check()
  queued = queued_path(case)
  prove io.save_new never called
  prove if answered_path(case) returns answered { answered != queued }
  contents = write(queued, submission)
  prove every io.save_new(target, _, _) returned _ { target == queued }
  prove if answered_path(case) returns answered { not (io.save_new(answered, _, _) returned _) }
  keep_copy(case, contents) catch cause { return :queued(submission, cause) }
  :queued(submission, none)
}

// `io.save_new` never replaces a file, so of two clerks who answer a dispute, only one succeeds.
// This doesn't wait for another writer, since the deadline could pass meanwhile.
// Returns the file's contents.
fn write(file: Path, submission: Submission) -> Text {
  claim before io.save_new(target, contents, _) {
    target == file and json.try_decode<Submission>(contents) == submission
  }

  claim before io.save_new(_, _, wait) { wait == 0s and not io.save_new called }
  claim succeeds == (io.save_new returned _)
  claim never uses files except [io.save_new]

  encoded = json.encode(submission)
  io.save_new(file, encoded, wait: 0s)
  encoded
}

// This doesn't read the queue's file, which the sender may have taken already. The letter is queued
// by now, so a signal mustn't stop the copy.
fn keep_copy(case: Case, contents: Str) {
  claim before io.save_new(file, saved, _) {
    file == answered_path(case) and saved == contents.bytes
  }

  claim succeeds == (io.save_new(answered_path(case), _, _) returned _)
  claim never uses files except [io.make_folders, io.save_new]

  as_cleanup(() => {
    io.make_folders(folders.answered)
    io.save_new(answered_path(case), contents, wait: 0s)
  })
}
