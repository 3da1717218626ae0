// Points out the text that an interrupted run left, and says how to get it back.
import io
import shlex
import ./checks { Case }
import ./draft_files { SwapFile }
import ./drafts
import ./messages { say }
import ./questions
import ./stops

// vim writes straight to the draft, so that the working copy stays as the swap file needs it, and
// the steps can be taken again. The working copy may hold saved text, so it's only put aside.
fn explain_recovery(swap: SwapFile, draft: Path, backup: Path?) {
  swap_file = shlex.quote(swap.file.display())
  working_copy = shlex.quote(swap.working_copy.display())

  // An id such as CB/1 puts a % in the path, which vim would replace with the open file's name.
  save_and_quit = shlex.quote("wq! {draft.display().replace("%", `\%`)}")

  say("To make the newest swap file's text the draft, answer no and run:")
  if backup is some(file) and not io.exists(swap.working_copy) {
    say("    cp {file} {working_copy}")
  }

  say("    vim -r {swap_file} -c {save_and_quit}")
  if backup is some(file) { say("The draft as it is now has a copy in {file}.") }
  say("Once you've seen that {draft} is whole, or if you don't need that text, run:")
  say("    rm {swap_file}")
  say("    mv {working_copy} {working_copy}.bak")
  say("Then run this again, for any other file that's listed.")
}

// This asks first, because an editor would hide the message until the work had been done again.
pub fn point_out_leftovers(case: Case) {
  // The advice is to replace the draft, with text that may be older or cut short.
  claim before say(_) { drafts.ensure_backup(case.dispute) returned _ }

  listing = drafts.list(case.dispute)
  if listing.leftovers.is_empty() { return }

  backup = drafts.ensure_backup(case.dispute)
  draft = drafts.path(case.dispute)
  say("An interrupted run left text that may be newer than the draft:")
  for file in listing.leftovers { say("  - {file}") }

  recoverable = listing.swap_files.filter(swap => swap.editor is :vim)
  if recoverable.max_by(swap => swap.modified) is some(newest) {
    explain_recovery(newest, draft, backup)
  } else {
    say("To work from it, move it to {draft}. If you don't need it, delete it.")
    say("A swap file has to be recovered by its editor first, as in: vim -r FILE")
  }

  questions.ask_to_go_on(case, "Go on without it?")
  stops.stop_if_closed(case)
}
