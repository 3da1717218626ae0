// The yes-or-no questions that a run asks.
import io
import system
import ./checks { Case }
import ./folders
import ./messages { say }
import ./stops

pub spec fn typed_yes() -> Bool {
  last io.read_stdin_line returned reply
    and reply is some(typed)
    and typed.utf8_lossy().trim().lower_ascii() is "y" | "yes"
}

// The end of input means no, or an unattended run would never stop.
pub fn confirm(question: Str, enter_means_yes: Bool = true) -> Bool {
  claim if succeeds and not enter_means_yes { result == typed_yes() }

  choices = if enter_means_yes { "[Y/n]" } else { "[y/N]" }
  loop {
    io.write_stdout("{question} {choices} ")
    reply = io.read_stdin_line(system.no_limit) else {
      say("")
      return false
    }

    match reply.utf8_lossy().trim().lower_ascii() {
      "" => return enter_means_yes
      "y" | "yes" => return true
      "n" | "no" => return false
      else => {}
    }
  }
}

// Ends the run unless the clerk says yes. A drive can go away while the question waits.
pub fn ask_to_go_on(case: Case, question: Str, enter_means_yes: Bool = true) {
  if not confirm(question, enter_means_yes) {
    fail stops.with_kept_draft(case, "nothing was queued")
  }

  folders.check()
}
