// rebuttal [--check | --queue] DISPUTE
//
// Opens a dispute's rebuttal letter in the clerk's editor, and queues it if it passes the checks.
import cli
import io
import sockets
import system
import time
import user
import zone
import ./calendar
import ./cases
import ./checks { Case }
import ./disputes { Dispute }
import ./drafts
import ./exhibits
import ./flows
import ./folders
import ./questions
import ./stops { Stop }
import ./submissions
import ./template

// The run has just the options that the clerk gave.
claim before run(given) {
  any cli.read<Options>(_, _, _, _, _) returned options { options == given }
}

// The only case that's loaded is the one that the clerk named.
claim before cases.load(id) {
  any cli.read<Options>(_, _, _, _, _) returned options { options.dispute == id }
}

// No other dispute's draft is touched, and the letter is checked and queued as that case.
claim before drafts.revise(dispute, _) { last cases.load returned case and case.dispute == dispute }

claim before submissions.submit(submitted, _) {
  last cases.load returned case and case == submitted
}

claim before flows.check_draft(checked) { last cases.load returned case and case == checked }

// The editor opens on the kept draft. If there's none, it opens on what the clerk last wrote in
// this run, and only on the template if there's neither.
claim before drafts.revise(dispute, text) {
  last drafts.load(dispute) returned draft
    and if draft is some(kept) {
      text == kept
    } else if drafts.revise called {
      last drafts.revise returned :finished(written, _) and text == written
    } else {
      last template.build returned blank and text == blank
    }
}

claim before template.build(given) { last cases.load returned case and case == given }

// The draft is read again after each edit and each question, since the clerk may have changed it.
claim before drafts.revise(_, _) {
  (after drafts.revise returned _ { drafts.load called })
    and after questions.confirm returned _ { drafts.load called }
}

spec fn asks_to_queue() -> Bool {
  any cli.read<Options>(_, _, _, _, _) returned options { options.queue }
}

// A letter is only handed in as the clerk last left it, and after it has been kept as the draft.
claim before submissions.submit(case, text) {
  if asks_to_queue() {
    last drafts.load(case.dispute) returned draft and draft == text
  } else {
    last drafts.revise(_, _) returned revision
      and revision is :finished(written, _)
      and written == text
  }
}

// With --queue, nothing is queued unless the last question was this one, and the clerk typed a yes.
claim before submissions.write(_, _) {
  if asks_to_queue() {
    last questions.confirm(question, _) returned true
      and question == "Queue it?"
      and questions.typed_yes()
  }
}

// A dispute that opens after tomorrow gets no folder, no editor and no place in the queue.
spec fn opens_by_tomorrow(dispute: Dispute) -> Bool {
  any calendar.today returned day { time.days_between(day, dispute.opened) <= 1 }
}

claim before drafts.lock(dispute) { opens_by_tomorrow(dispute) }

claim before drafts.revise(dispute, _) { opens_by_tomorrow(dispute) }

claim before submissions.submit(case, _) { opens_by_tomorrow(case.dispute) }

spec fn asks_for_check() -> Bool {
  any cli.read<Options>(_, _, _, _, _) returned options { options.check }
}

// The editor is only opened on a dispute that this run has locked, and then found to have no
// letter in queue/ or answered/. A check takes no lock, and opens no editor.
claim before submissions.is_queued(case) {
  drafts.lock(case.dispute) returned _ or asks_for_check()
}

claim before drafts.revise(dispute, _) { drafts.lock(dispute) returned _ and not asks_for_check() }

// Nor is a letter handed in without that lock and that look in queue/.
claim before submissions.submit(case, _) {
  drafts.lock(case.dispute) returned _ and last submissions.is_queued(case) returned false
}

// In the other order, a letter could be copied and sent between the two looks.
claim before submissions.is_answered(case) { submissions.is_queued(case) returned false }

spec fn was_found_open(case: Case) -> Bool {
  folders.check returned _
    and last submissions.is_queued(case) returned false
    and submissions.is_answered(case) returned false
    and last calendar.today returned day
    and checks.is_in_time(case, day)
}

// No edit can help a dispute that's late or answered, so the editor only opens after a look that
// came after every earlier edit and question.
claim before drafts.revise(_, _) {
  last cases.load returned case
    and was_found_open(case)
    and (after questions.confirm returned _ { was_found_open(case) })
    and after drafts.revise returned _ { was_found_open(case) }
}

// A letter is only queued if answered/ was found to have none for its dispute after the editor
// closed and the last question was answered, since another machine may have answered meanwhile.
claim before submissions.write(_, _) {
  last cases.load returned case
    and after drafts.revise returned _ { io.exists(submissions.answered_path(case)) returned false }
}

claim before submissions.write(_, _) {
  last cases.load returned case and after questions.confirm returned _ {
    io.exists(submissions.answered_path(case)) returned false
  }
}

// A drive that's away seems to have no earlier answer and no exhibits. So nothing is queued unless
// the four folders were in order after those had been looked for.
claim before submissions.write(_, _) {
  folders.check returned _
    and (after submissions.is_answered returned _ { folders.check returned _ })
    and after exhibits.measure returned _ { folders.check returned _ }
}

// Nor does any run get as far as the draft without such a look.
claim before drafts.lock(_) { folders.check returned _ }

claim before drafts.load(_) { folders.check returned _ }

// A run tries to queue one letter at most.
claim before submissions.write(_, _) { not submissions.write called }

// No other code changes files, so none can get a letter past the checks, or remove a draft.
claim never uses files except [
  files.read,
  drafts.lock,
  drafts.ensure_backup,
  drafts.revise,
  submissions.submit,
]

// Drafts the rebuttal letter for a chargeback in your editor, checks it and queues it. Run it in
// the folder that has disputes.csv and rules.json.
data Options {
  check: Bool,    // only check the kept draft and its exhibits, and change nothing
  queue: Bool,    // check the kept draft, list it and ask whether to queue it, with no editor
  dispute: Text,  // the dispute's id in disputes.csv
} where not (check and queue), "--check and --queue can't be used together"

Options is cli.Cli { dispute as "DISPUTE" }

// Saving a draft never replaces a queued letter or its copy, of this dispute or of any other.
pub proof fn drafts_stay_out_of_the_queue(dispute: Dispute, case: Case) {
  claim if drafts.path(dispute) returns draft and submissions.queued_path(case) returns queued {
    draft != queued
  }

  claim if drafts.path(dispute) returns draft and submissions.answered_path(case) returns answered {
    draft != answered
  }
}

fn report(exit_code: u8, message: Str) -> u8 {
  io.report(exit_code, "rebuttal: {system.unquoted_line(message)}")
}

fn run(options: Options) -> u8 {
  // Every letter that the clerk finishes is handed in, and the exit code says if one was queued.
  claim after drafts.revise returned :finished(written, _) { submissions.submit(_, written) called }
  claim if not options.check { (result == 0) == (submissions.write returned _) }
  claim if options.check { (result == 0) == (submissions.review returned :ready(_)) }

  // A check calls none of the four functions that may change files, and asks nothing.
  claim if options.check {
    drafts.lock never called
      and drafts.ensure_backup never called
      and drafts.revise never called
      and submissions.submit never called
      and questions.confirm never called
  }

  // Of those four, --queue leaves out the one that opens the editor and saves drafts.
  claim if options.queue { drafts.revise never called and user.any_editor never called }

  // Text that couldn't be saved is printed, since that may be its only copy.
  claim after drafts.save(_, _, text) failed _ { Console.print(text) called }

  {
    case = cases.load(options.dispute)
    folders.check()
    if options.check {
      // A check takes no lock, since a draft is saved whole.
      stops.stop_if_closed(case)
      return if flows.check_draft(case) is :ready(_) { 0 } else { 1 }
    }

    _lock = flows.open_dispute(case)
    if options.queue {
      return if flows.queue_draft(case) { 0 } else { 1 }
    }

    flows.edit_until_queued(case, drafts.load(case.dispute) else template.build(case))
  } catch failure {
    return match failure {
      Stop(:not_queued(message)) => report(1, message)
      Stop(:bad_setup(message)) => report(2, message)
      disputes.Mistake(mistake) => report(2, mistake.message())
      zone.UnknownZone(e) => report(2, "{e}")
      io.Error(e) => report(3, e.unquoted())
      folders.Unreachable(e) => report(3, e.message())
      drafts.NotSaved(lost) => {
        Console.print(lost.text)
        report(3, "{lost.cause.unquoted()}; your text is printed above, so copy it from there")
      }
    }
  }

  0
}

pub fn main() -> u8 {
  options = cli.read<Options>("rebuttal") catch e { return cli.report(e) }

  // If the terminal is closed, what the clerk has saved in the editor still has to be kept.
  (exit_code, received) = sockets.until_signal([:int, :term, :hup], 10s, () => run(options))
  if received is some(signal) { Signals.exit_with_signal(signal) }
  exit_code
}
