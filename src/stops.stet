// The ways that a run can end without queuing a letter, and their wording.
import io
import ./calendar
import ./checks { Case, Problem }
import ./drafts
import ./submissions

// Each holds the message for the clerk.
pub type Stop = not_queued(Text) | bad_setup(Text)

// Gives the reason that nothing was queued, and where the draft is, if there is one.
pub fn with_kept_draft(case: Case, why: Str) -> Stop {
  draft = drafts.path(case.dispute)
  :not_queued(if io.exists(draft) { "{why}; the draft is kept in {draft}" } else { why })
}

pub fn changed_since_listed(case: Case, what: Str) -> Stop {
  with_kept_draft(case, "nothing was queued, since {what} was changed while the question waited")
}

pub fn stop_if_queued(case: Case) {
  if submissions.is_queued(case) {
    file = submissions.queued_path(case)
    fail Stop.not_queued("dispute {case.dispute.id} is already queued, in {file}")
  }
}

pub fn already_answered(case: Case) -> Stop {
  file = submissions.answered_path(case)
  :not_queued("dispute {case.dispute.id} is already answered, in {file}")
}

pub fn stop_if_closed(case: Case) {
  stop_if_queued(case)
  if submissions.is_answered(case) { fail already_answered(case) }

  // The deadline is checked again after the edit. Checking now saves writing a letter for nothing.
  if case.missed_deadline(calendar.today()) is some(deadline) {
    fail with_kept_draft(case, Problem.late(deadline).message())
  }
}
