// The terms that main's claims about a whole run are written in. Each looks back at the calls that
// the run has made so far.
part of main

spec fn asks_for_check() -> Bool {
  any cli.read<Options>(_, _, _, _, _) returned options { options.check }
}

spec fn asks_to_queue() -> Bool {
  any cli.read<Options>(_, _, _, _, _) returned options { options.queue }
}

spec fn is_loaded(case: Case) -> Bool { last cases.load returned loaded and loaded == case }

spec fn opens_by_tomorrow(dispute: Dispute) -> Bool {
  any calendar.today returned day { time.days_between(day, dispute.opened) <= 1 }
}

// This is the kept draft. If there's none, it's what the clerk last wrote in this run, and only the
// template if there's neither.
spec fn is_text_to_edit(dispute: Dispute, text: Str) -> Bool {
  last drafts.load(dispute) returned draft
    and if draft is some(kept) {
      text == kept
    } else if drafts.revise called {
      last drafts.revise returned :finished(written, _) and text == written
    } else {
      last template.build returned blank and text == blank
    }
}

// The clerk may change the draft during an edit or a question.
spec fn draft_is_freshly_read() -> Bool {
  (after drafts.revise returned _ { drafts.load called })
    and after questions.confirm returned _ { drafts.load called }
}

spec fn was_found_open(case: Case) -> Bool {
  folders.check returned _
    and last submissions.is_queued(case) returned false
    and submissions.is_answered(case) returned false
    and last calendar.today returned day
    and checks.is_in_time(case, day)
}

// A dispute may become late or answered during an edit or a question, and then no edit can help.
spec fn is_freshly_found_open(case: Case) -> Bool {
  was_found_open(case)
    and (after questions.confirm returned _ { was_found_open(case) })
    and after drafts.revise returned _ { was_found_open(case) }
}

// This is the letter as the clerk last left it, and it has been kept as the draft.
spec fn is_text_to_hand_in(case: Case, text: Str) -> Bool {
  if asks_to_queue() {
    last drafts.load(case.dispute) returned draft and draft == text
  } else {
    last drafts.revise(_, _) returned revision
      and revision is :finished(written, _)
      and written == text
  }
}

spec fn said_yes_to_queuing() -> Bool {
  last questions.confirm(question, _) returned true
    and question == "Queue it?"
    and questions.typed_yes()
}

spec fn was_found_unanswered(case: Case) -> Bool {
  io.exists(submissions.answered_path(case)) returned false
}

// Another machine may answer during an edit or a question.
spec fn is_freshly_found_unanswered(case: Case) -> Bool {
  (after drafts.revise returned _ { was_found_unanswered(case) })
    and after questions.confirm returned _ { was_found_unanswered(case) }
}

// A drive that's away seems to have no earlier answer and no exhibits. So the four folders have to
// be in order after those have been looked for.
spec fn folders_are_freshly_checked() -> Bool {
  folders.check returned _
    and (after submissions.is_answered returned _ { folders.check returned _ })
    and after exhibits.measure returned _ { folders.check returned _ }
}
