// What a run tells the clerk about a letter.
import io
import printf
import system
import ./checks { Case, Problem }
import ./submissions

pub fn say(line: Str) { Console.print(printf.replace_control_chars(line)) }

pub fn list_problems(problems: [Problem]) {
  say("The letter can't be queued:")
  for problem in problems { say("  - {problem.message()}") }
}

pub fn show_contents(status: Str, case: Case, submission: submissions.Submission) {
  say("{status} ({submission.size()} of {case.rules.max_bytes} bytes), with:")
  for title in submission.sections_supplied { say("  - {title}") }
  for exhibit in submission.exhibits {
    say("  - exhibit \"{exhibit.name}\" ({exhibit.contents.size} bytes)")
  }
}

pub fn warn_of_no_copy(case: Case, cause: io.Error) {
  file = submissions.answered_path(case)
  warning = "the letter is queued, but its copy couldn't be saved as {file} ({cause.unquoted()}), "
    + "so once it's sent, nothing stops a second answer"
  Log.line("rebuttal: warning: {system.unquoted_line(warning)}")
}
