// The steps of the three kinds of run: an ordinary one, --check and --queue.
import exec
import io
import ./calendar
import ./checks { Case, Problem }
import ./drafts
import ./exhibits { Exhibit }
import ./messages { say }
import ./questions
import ./recovery
import ./stops { Stop }
import ./submissions

// The dispute is this run's until the result is dropped.
pub fn open_dispute(case: Case) -> io.Lock {
  id = case.dispute.id
  lock = drafts.lock(case.dispute) catch io.Error { reason: :busy, .. } {
    fail Stop.not_queued("dispute {id} is open in another run")
  }

  stops.stop_if_closed(case)
  recovery.point_out_leftovers(case)
  lock
}

type Handover = queued | refused(List<Problem>)

// Queues the letter or lists its problems, and ends the run if something else holds it back.
fn hand_in(case: Case, text: Str, approved: [Exhibit]? = none) -> Handover {
  match submissions.submit(case, text, approved) {
    :queued(submission, copy_error) => {
      if copy_error is some(cause) { messages.warn_of_no_copy(case, cause) }
      messages.show_contents("Queued {submissions.queued_path(case)}", case, submission)
      :queued
    }
    :refused(problems) => {
      messages.list_problems(problems)
      :refused(problems)
    }
    :exhibits_changed => fail stops.changed_since_listed(case, "an exhibit")
    :already_answered => {
      stops.stop_if_queued(case)
      fail stops.already_answered(case)
    }
  }
}

fn describe(status: exec.ExitStatus) -> Text {
  match status {
    :exited(code) => "exited with code {code}"
    :killed(signal) => "was ended by signal {signal}"
    :canceled => "was interrupted"
    else => "couldn't be run ({status})"
  }
}

fn edit_letter(case: Case, text: Str) -> Text {
  match drafts.revise(case.dispute, text) {
    :finished(written, backup) => {
      if backup is some(file) { say("The draft from before this edit is in {file}.") }
      written
    }
    :conflicted(backup) => {
      why = "nothing was queued, since the draft was changed while the editor was open"
      fail stops.with_kept_draft(case, "{why}; that version is in {backup}")
    }
    :stopped(status, backup) => {
      var why = "nothing was queued, since the editor {describe(status)}"
      if backup is some(file) { why.add("; the text from before this edit is in {file}") }
      fail stops.with_kept_draft(case, why)
    }
    :no_editor => fail Stop.bad_setup("set VISUAL or EDITOR to your editor's command")
  }
}

pub fn edit_until_queued(case: Case, first_draft: Str) {
  claim succeeds == (submissions.write returned _)
  claim every drafts.save(_, _, unsaved) failed _ {
    fails drafts.NotSaved(lost) and lost.text == unsaved
  }

  var text: Text = first_draft
  loop {
    invariant not (submissions.write returned _) and drafts.save never failed

    text = edit_letter(case, text)
    :refused(problems) = hand_in(case, text) else return
    if problems.any(problem => problem is :late(_)) {
      fail stops.with_kept_draft(case, "nothing was queued")
    }

    questions.ask_to_go_on(case, "Reopen the draft?")
    stops.stop_if_closed(case)
    text = drafts.load(case.dispute) else text
  }
}

// Lists what the kept draft would be queued as, or else its problems.
pub fn check_draft(case: Case) -> submissions.Verdict {
  claim before submissions.review(reviewed, text) {
    reviewed == case and last drafts.load(case.dispute) returned draft and draft == text
  }

  claim (succeeds and result is :ready(_)) == (submissions.review returned :ready(_))
  claim if succeeds and result is :ready(listed) {
    messages.show_contents("Ready", case, listed) returned _
  }

  id = case.dispute.id
  text = drafts.load(case.dispute) else fail Stop.not_queued("dispute {id} has no draft")
  verdict = submissions.review(case, text)
  match verdict {
    :ready(submission) => messages.show_contents("Ready", case, submission)
    :refused(problems) => messages.list_problems(problems)
  }

  verdict
}

// Returns whether the kept draft was queued. The question may wait for hours, so the letter is
// checked again after it, and the clerk's yes only covers what was listed.
pub fn queue_draft(case: Case) -> Bool {
  claim before questions.confirm(_, _) {
    submissions.review returned :ready(_) and messages.show_contents returned _
  }

  claim before submissions.write(_, queued) {
    last messages.show_contents("Ready", case, listed) returned _
      and queued.letter == listed.letter
      and queued.exhibits == listed.exhibits
  }

  // The draft, the exhibits and the date are all read again after the yes.
  claim before submissions.write(_, _) {
    after questions.confirm returned _ {
      drafts.load called and exhibits.load called and calendar.today called
    }
  }

  // After a yes, the letter is handed in, or else the run says why not.
  claim if succeeds {
    after questions.confirm returned true { submissions.submit returned _ }
  }

  :ready(listed) = check_draft(case) else return false
  questions.ask_to_go_on(case, "Queue it?", enter_means_yes: false)
  if drafts.load(case.dispute) != listed.letter {
    fail stops.changed_since_listed(case, "the draft")
  }

  hand_in(case, listed.letter, listed.exhibits) is :queued
}
