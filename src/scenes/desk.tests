// The helpers that the scenes in this folder share. A scene runs the real main on a simulated
// machine, whose editor follows a script.
import file_details
import io
import json
import settings
import sim
import tasks
import time
import server/scenarios {
  CommandResult, checkpoint, main_host, move_clock, read_file, run_command, start_command, wait,
  write_file,
}
import ../main
import ../submissions

with Clerk = FakeClerk {}

// The desk, and D1's files on it.

// What a scene starts with: a dispute, its reason code's rules and its files. The list also has D2,
// under the same rules, and D3, whose reason code is unknown.
pub data Desk {
  id: Text = "D1",
  opened: Text = "2027-01-01",
  days: Int = 30,
  limit: Int = 200,
  sections: List<Text> = ["Receipt", "Delivery"],
  needs_exhibit: List<Text>? = none,
  draft: Text? = none,
  exhibits: List<(Text, Text)> = [],  // Each is a path in exhibits/, and its contents.
  variables: List<Text> = ["EDITOR=ed"],
}

// The rules of the cases that the owner has given.
pub const goods_not_received = Desk {
  opened: "2020-01-01",
  days: 36500,
  limit: 10000,
  sections: ["Order confirmation", "Proof of delivery"],
}

pub const draft_file = "drafts/D1/letter.md"
pub const queue_file = "queue/D1.json"
pub const answered_file = "answered/D1.json"
pub const slip_file = "exhibits/D1/slip.pdf"
pub const good = "## Receipt\nAttached.\n## Delivery\nSigned for.\n"
pub const partial = "## Receipt\nAttached.\n## Delivery\n"
pub const citing = "{good}Exhibit: slip.pdf\n"

fn Desk.rules_json(self) -> Text {
  var reason = "\"title\": \"Not received\", \"response_days\": {@days}, "
    + "\"sections\": {json.encode(@sections)}"
  if @needs_exhibit is some(titles) { reason.add(", \"needs_exhibit\": {json.encode(titles)}") }
  network = "\"max_bytes\": {@limit}, \"reasons\": \{\n\"13.1\": \{{reason}}}"
  "\{\"networks\": \{\"red\": \{{network}}}}"
}

fn Desk.files(self) -> List<(Text, Text)> {
  rows = """
    id,network,reason_code,opened,customer
    {@id},red,13.1,{@opened},Ann Lee
    D2,red,13.1,2027-01-01,
    D3,red,99,2027-01-01,
    """
  var files: List<(Text, Text)> = [("rules.json", @rules_json()), ("disputes.csv", rows)]
  if @draft is some(text) { files.push((draft_file_of(@id), text)) }
  for (name, contents) in @exhibits { files.push(("exhibits/{name}", contents)) }
  files
}

pub fn draft_file_of(id: Str) -> Text { "drafts/{id.percent_encode()}/letter.md" }

// Runs the scene, from noon on 7 January 2027.
pub fn at_desk(desk: Desk = Desk {}, scene: fn()) {
  files = desk.files()
  scenarios.run(
    main.main,
    autostart: false,
    settings: desk.variables.map(variable => variable[..]),
    files: files.map(file => (file.0[..], file.1.bytes)),
    other_programs: fake_editor,
    () => {
      set_clock("2027-01-07T12:00:00Z")
      scene()
    },
  )
}

// Replaces the whole list, for a scene that's about its other rows.
pub fn list_disputes(rows: Str) {
  write_file("disputes.csv", "id,network,reason_code,opened\n{rows}")
}

pub fn replace_in(file: Str, text: Str, replacement: Str) {
  contents = read_file(file) else panic("the file is there")
  write_file(file, contents.replace(text, replacement))
}

pub fn set_clock(timestamp: Str) {
  moment = time.parse(timestamp) else panic("that's a timestamp")
  move_clock(moment - Moment.from_ms(checkpoint().at))
}

// The clerk's editor.

// One visit to the editor, which saves, stays open for a while and exits.
pub data Visit {
  saves: Text? = none,
  saves_bytes: List<u8>? = none,
  swap_extension: Text? = none,  // If it has one, the editor leaves a swap file behind.
  lasts: Duration = 0s,
  exit_code: u8 = 0,
}

pub port Clerk {
  will(take visits: List<Visit>)
  visit(shown: Str) -> Visit
}

// Makes the planned visits in order, and then keeps repeating the last.
pub shared type FakeClerk { pub planned: List<Visit> = [Visit {}], pub shown: List<Text> = [] }

pub FakeClerk is Clerk {
  fn will(edit self, take visits: List<Visit>) { @planned = visits }

  fn visit(edit self, shown: Str) -> Visit {
    @shown.push(shown)
    if @planned.size > 1 { @planned.remove(0) } else { @planned[0] }
  }
}

fn play_visit() -> u8 {
  file = settings.path("APP_FILE") else panic("the editor is given a file")
  visit = Clerk.visit(io.read_text(file))
  if visit.saves is some(text) { io.save(file, text) }
  if visit.saves_bytes is some(contents) { io.save(file, contents) }
  if visit.swap_extension is some(extension) {
    // Like a real one, this swap file is only of use with the file as it is now.
    name = file.display().trim_prefix("drafts/D1/")
    io.save("drafts/D1/.{name}.{extension}", io.read(file))
  }

  _ = tasks.sleep(visit.lasts)
  visit.exit_code
}

fn fake_editor(_name: Str) -> u8 {
  play_visit() catch _ { 1 }
}

// Running the command.

// Runs `--check`, which mustn't touch the disk, open the editor or take the answer that's typed.
pub fn check(id: Str = "D1") -> CommandResult {
  changes = changes_tried()
  visits = Clerk.shown.size
  checked = run_command("--check {id}", input: "y\n")
  expect changes_tried() == changes and Clerk.shown.size == visits
  checked
}

// Runs `--queue`, which mustn't open the editor or change the draft.
pub fn queue(input: Str, id: Str = "D1") -> CommandResult {
  file = draft_file_of(id)
  draft = scenarios.read_file_bytes(file)
  visits = Clerk.shown.size
  attempt = run_command("--queue {id}", input: input)
  expect scenarios.read_file_bytes(file) == draft and Clerk.shown.size == visits
  attempt
}

// Returns once the clerk has saved this text, in an editor that stays open for an hour.
pub fn start_editing(text: Str) -> scenarios.HostProcess {
  Clerk.will([Visit { saves: text, lasts: 1h }, Visit {}])
  process = start_command("D1")
  wait(10s)
  process
}

// Returns once `Queue it?` is waiting for its reply.
pub fn start_queuing() -> scenarios.HostProcess {
  process = start_command("--queue D1")
  wait(10s)
  expect process.stdout().ends_with(last_look)
  process
}

// Where a run can be kept waiting for the clerk.
pub type Pause = in_editor | at_queue_it | at_reopen | at_go_on

// Returns once a run is waiting there. If it went on, it would queue the letter.
pub fn start_and_pause(pause: Pause, command: Str = "D1") -> scenarios.HostProcess {
  write_file(draft_file, good)
  match pause {
    :in_editor => return start_editing(good)
    :at_queue_it => return start_queuing()
    :at_reopen => Clerk.will([Visit { saves: partial }, Visit { saves: good }])
    :at_go_on => write_file("drafts/D1/left.md", "Newer words\n")
  }

  process = start_command(command)
  wait(10s)
  expect process.stdout().ends_with("? [Y/n] ")
  process
}

// Returns the exit code and whatever is printed after the question.
pub fn say_yes(process: scenarios.HostProcess) -> CommandResult {
  asked = process.stdout()
  process.type_text("y\n")
  exit_code = process.wait_for_exit(1m) else panic("the run ends")
  CommandResult { exit_code, stdout: process.stdout().trim_prefix(asked), stderr: process.stderr() }
}

const last_operation = 120

// Tries the scene once for each file operation that the run has left, with `interfere` just before
// it. Returns the exit code, and the result of `interfere` unless the run had ended by then.
pub fn interfere_at_each_operation<T>(
  process: scenarios.HostProcess,
  interfere: concurrent fn() -> T,
) -> (Int?, T?) {
  operation = each(1..=last_operation)
  (exit_code, outcome) =
    sim.pause_at_file_operation(operation, 1m, () => process.wait_for_exit(2h), _ => interfere())
  if operation == last_operation { expect outcome is none }  // So no operation was left out.
  (exit_code, outcome)
}

// What the command prints.

pub const offer = "Reopen the draft? [Y/n] "
pub const last_look = "Queue it? [y/N] "
pub const good_is_ready = "Ready (45 of 200 bytes), with:\n  - Receipt\n  - Delivery\n"

pub const good_is_queued =
  "Queued {queue_file} (45 of 200 bytes), with:\n  - Receipt\n  - Delivery\n"

pub const kept = "the draft is kept in {draft_file}\n"
pub const nothing_was_queued = "rebuttal: nothing was queued; {kept}"
pub const is_queued_already = "rebuttal: dispute D1 is already queued, in {queue_file}\n"
pub const is_answered_already = "rebuttal: dispute D1 is already answered, in {answered_file}\n"
pub const is_open_elsewhere = "rebuttal: dispute D1 is open in another run\n"
pub const has_no_draft = "rebuttal: dispute D1 has no draft\n"
pub const delivery_is_empty = `the section "## Delivery" is empty`
pub const deadline_passed = "the response deadline was 2027-01-31"

pub fn refusal(problems: [Str]) -> Text {
  "The letter can't be queued:\n" + problems.map(problem => "  - {problem}\n").join("")
}

pub fn refused(problems: [Str]) -> CommandResult {
  CommandResult { exit_code: 1, stdout: refusal(problems) }
}

pub fn bad_setup(message: Str) -> CommandResult {
  CommandResult { exit_code: 2, stderr: "rebuttal: {message}\n" }
}

// The machine's disk.

pub fn queued_letter(file: Str = queue_file) -> Text? {
  submission = json.decode<submissions.Submission>(try read_file(file))
  submission.letter
}

pub fn queued_exhibits() -> List<(Text, List<u8>)>? {
  submission = json.decode<submissions.Submission>(try read_file(queue_file))
  submission.exhibits.map(exhibit => (exhibit.name, exhibit.contents))
}

pub fn changes_tried() -> Int {
  var changes = 0
  main_host().edit_disk(disk => { changes = disk.changes_tried })
  changes
}

// These three act on the machine's disk as another program would.
pub fn set_mode(place: Path, mode: Int) {
  main_host().edit_disk(disk => {
    with Fs, Disk, FileInfo, FileControl = edit disk {
      file_details.chmod(place, mode) catch e { panic("{e}") }
    }
  })
}

pub fn make_link(target: Path, at: Path) {
  main_host().edit_disk(disk => {
    with Fs, Disk, FileInfo, FileControl = edit disk {
      file_details.make_symlink(target, at) catch e { panic("{e}") }
    }
  })
}

pub fn move(from: Path, to: Path) {
  main_host().edit_disk(disk => {
    with Fs, Disk, FileInfo, FileControl = edit disk {
      expect Fs.rename(:path(from), :path(to)) is :done
    }
  })
}
