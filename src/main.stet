// rebuttal [--check | --queue] DISPUTE
//
// Opens a dispute's rebuttal letter in the clerk's editor, and queues it if it passes the checks.
import cli

import io
import sockets
import system
import time
import user
import zone
import ./calendar
import ./cases
import ./checks { Case }
import ./disputes { Dispute }
import ./drafts
import ./exhibits
import ./flows
import ./folders
import ./questions
import ./stops { Stop }
import ./submissions
import ./template

part claim_terms

// Drafts the rebuttal letter for a chargeback in your editor, checks it and queues it. Run it in
// the folder that has disputes.csv and rules.json.
data Options {
  check: Bool,    // only check the kept draft and its exhibits, and change nothing
  queue: Bool,    // check the kept draft, list it and ask whether to queue it, with no editor
  dispute: Text,  // the dispute's id in disputes.csv
} where not (check and queue), "--check and --queue can't be used together"

Options is cli.Cli { dispute as "DISPUTE" }

fn report(exit_code: u8, message: Str) -> u8 {
  io.report(exit_code, "rebuttal: {system.unquoted_line(message)}")
}

fn run(options: Options) -> u8 {
  // Every letter that the clerk finishes is handed in, and the exit code says if one was queued.
  claim after drafts.revise returned :finished(written, _) { submissions.submit(_, written) called }
  claim if not options.check { (result == 0) == (submissions.write returned _) }
  claim if options.check { (result == 0) == (submissions.review returned :ready(_)) }

  // A check calls none of the four functions that may change files, and asks nothing.
  claim if options.check {
    drafts.lock never called
      and drafts.ensure_backup never called
      and drafts.revise never called
      and submissions.submit never called
      and questions.confirm never called
  }

  // Of those four, --queue leaves out the one that opens the editor and saves drafts.
  claim if options.queue { drafts.revise never called and user.any_editor never called }

  // Text that couldn't be saved is printed, since that may be its only copy.
  claim after drafts.save(_, _, text) failed _ { Console.print(text) called }

  {
    case = cases.load(options.dispute)
    folders.check()
    if options.check {
      // A check takes no lock, since a draft is saved whole.
      stops.stop_if_closed(case)
      return if flows.check_draft(case) is :ready(_) { 0 } else { 1 }
    }

    _lock = flows.open_dispute(case)
    if options.queue {
      return if flows.queue_draft(case) { 0 } else { 1 }
    }

    flows.edit_until_queued(case, drafts.load(case.dispute) else template.build(case))
  } catch failure {
    return match failure {
      Stop(:not_queued(message)) => report(1, message)
      Stop(:bad_setup(message)) => report(2, message)
      disputes.Mistake(mistake) => report(2, mistake.message())
      zone.UnknownZone(e) => report(2, "{e}")
      io.Error(e) => report(3, e.unquoted())
      folders.Unreachable(e) => report(3, e.message())
      drafts.NotSaved(lost) => {
        Console.print(lost.text)
        report(3, "{lost.cause.unquoted()}; your text is printed above, so copy it from there")
      }
    }
  }

  0
}

pub fn main() -> u8 {
  options = cli.read<Options>("rebuttal") catch e { return cli.report(e) }

  // If the terminal is closed, what the clerk has saved in the editor still has to be kept.
  (exit_code, received) = sockets.until_signal([:int, :term, :hup], 10s, () => run(options))
  if received is some(signal) { Signals.exit_with_signal(signal) }
  exit_code
}

// What has to hold before each step of a run. Claims about the whole program can only go in this
// file, and their terms are in claim_terms.stet.

// The run has just the options that the clerk gave, and works on just the case that they named.
claim before run(given) {
  any cli.read<Options>(_, _, _, _, _) returned options { options == given }
}

claim before cases.load(id) {
  any cli.read<Options>(_, _, _, _, _) returned options { options.dispute == id }
}

claim before template.build(case) { is_loaded(case) }
claim before flows.check_draft(case) { is_loaded(case) }

// No run gets as far as the draft without a look at the four folders. A dispute that opens after
// tomorrow gets no folder of its own.
claim before drafts.lock(dispute) { folders.check returned _ and opens_by_tomorrow(dispute) }
claim before drafts.load(_) { folders.check returned _ }

// A run takes the lock before it looks in queue/, unless it's a check, which takes none.
claim before submissions.is_queued(case) {
  drafts.lock(case.dispute) returned _ or asks_for_check()
}

// In the other order, a letter could be copied and sent between the two looks.
claim before submissions.is_answered(case) { submissions.is_queued(case) returned false }

// The editor is only opened on the latest text, for a dispute that this run has locked and has just
// found to be in time and unanswered.
claim before drafts.revise(dispute, text) {
  not asks_for_check()
    and opens_by_tomorrow(dispute)
    and drafts.lock(dispute) returned _
    and draft_is_freshly_read()
    and is_text_to_edit(dispute, text)
    and last cases.load returned case
    and case.dispute == dispute
    and is_freshly_found_open(case)
}

// Only the clerk's own letter is handed in, under the lock and after a look in queue/. These are
// too much for the prover as one claim.
claim before submissions.submit(case, _) { is_loaded(case) and opens_by_tomorrow(case.dispute) }
claim before submissions.submit(case, text) { is_text_to_hand_in(case, text) }

claim before submissions.submit(case, _) {
  drafts.lock(case.dispute) returned _ and last submissions.is_queued(case) returned false
}

// A run tries to queue one letter at most, with a yes if it needs one, and only for a dispute that
// it has just found to be unanswered.
claim before submissions.write(_, _) {
  not submissions.write called
    and (if asks_to_queue() { said_yes_to_queuing() })
    and folders_are_freshly_checked()
    and last cases.load returned case
    and is_freshly_found_unanswered(case)
}

// No other code changes files, so none can get a letter past the checks, or remove a draft.
claim never uses files except [
  files.read,
  drafts.lock,
  drafts.ensure_backup,
  drafts.revise,
  submissions.submit,
]

// Saving a draft never replaces a queued letter or its copy, of this dispute or of any other.
pub proof fn drafts_stay_out_of_the_queue(dispute: Dispute, case: Case) {
  claim if drafts.path(dispute) returns draft and submissions.queued_path(case) returns queued {
    draft != queued
  }

  claim if drafts.path(dispute) returns draft and submissions.answered_path(case) returns answered {
    draft != answered
  }
}
