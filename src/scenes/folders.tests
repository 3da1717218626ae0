// Nothing is queued while one of the four folders is there but can't be looked in.
import server/scenarios { CommandResult, read_file, remove_file, run_command, write_file }
import ./desk {
  Clerk, Desk, FakeClerk, Pause, at_desk, changes_tried, check, citing, draft_file, good,
  interfere_at_each_operation, is_answered_already, is_queued_already, make_link, move, partial,
  queue, queue_file, queued_letter, refused, set_clock, set_mode, slip_file, start_and_pause,
  start_editing,
}

with scenarios, Clerk = FakeClerk {}

const desk_folders: [Path] = ["answered", "queue", "exhibits", "drafts"]

type Obstacle = broken_link | plain_file | link_to_file | link_to_itself

// Moves what the folder holds to aside/, and puts the obstacle in its place.
fn obstruct(folder: Path, obstacle: Obstacle) {
  write_file("{folder}/.keep", "")
  move(folder, "aside")
  match obstacle {
    :broken_link => make_link("unmounted", folder)
    :plain_file => write_file("{folder}", "not a folder\n")
    :link_to_file => make_link("rules.json", folder)
    :link_to_itself => make_link(folder, folder)
  }
}

fn leads_nowhere(folder: Str) -> CommandResult {
  CommandResult {
    exit_code: 3,
    stderr: "rebuttal: {folder} is there but doesn't lead to a folder; its drive may be away\n",
  }
}

test "each of the four folders may be a link that works" {
  folder = each(desk_folders)
  command = each("D1", "--queue D1")
  at_desk(Desk { draft: citing }, () => {
    write_file(slip_file, "Signed")
    write_file("{folder}/.keep", "")
    move(folder, "share")
    make_link("share", folder)

    expect check().exit_code == 0
    attempt = run_command(command, input: "y\n")
    expect attempt.exit_code == 0 and attempt.stderr == ""
    expect check() == CommandResult { exit_code: 1, stderr: is_queued_already }
  })
}

test "a dispute isn't answered again while the drive that has answered/ is away" {
  at_desk(() => {
    write_file("share/D2.json", "earlier")
    make_link("share", "answered")
    write_file(draft_file, good)
    expect queue("y\n").exit_code == 0
    remove_file(queue_file)

    move("share", "away")
    expect queue("y\n") == leads_nowhere("answered") and queued_letter() is none
    move("away", "share")
    expect queue("y\n") == CommandResult { exit_code: 1, stderr: is_answered_already }
  })
}

test "an exhibit isn't left out while the drive that has exhibits/ is away" {
  at_desk(() => {
    write_file("share/D1/slip.pdf", "Signed")
    make_link("share", "exhibits")
    write_file(draft_file, good)
    expect queue("y\n") == refused([`the exhibit "slip.pdf" isn't cited`])

    move("share", "away")
    expect queue("y\n") == leads_nowhere("exhibits") and queued_letter() is none
  })
}

test "a plain file in a folder's place stops each kind of run" {
  (folder, command) = each(("answered", "--queue D1"), ("exhibits", "--check D1"), ("queue", "D1"))
  at_desk(Desk { draft: good }, () => {
    write_file(folder, "not a folder\n")
    expect run_command(command, input: "y\n") == leads_nowhere(folder) and Clerk.shown.is_empty()
  })
}

test "no run starts while one of the four folders can't be looked in, late or not" {
  folder = each(desk_folders)
  obstacle = each(Obstacle.all)
  command = each("D1", "--check D1", "--queue D1")
  is_late = each(false, true)
  at_desk(Desk { draft: good }, () => {
    obstruct(folder, obstacle)
    if is_late { set_clock("2027-02-01T12:00:00Z") }

    changes = changes_tried()
    attempt = run_command(command, input: "y\n")
    expect attempt.exit_code == 3 and attempt.stdout == ""
    expect attempt.stderr.starts_with("rebuttal: {folder}")
    expect changes_tried() == changes and Clerk.shown.is_empty()
  })
}

test "a folder that goes away while the run waits ends it, and the text is kept" {
  folder = each(desk_folders)
  obstacle = each(Obstacle.all)
  pause = each(Pause.all)
  at_desk(() => {
    process = start_and_pause(pause)
    draft = read_file(draft_file)
    visits = Clerk.shown.size
    obstruct(folder, obstacle)
    process.type_text("y\n")

    expect process.wait_for_exit(2h) == 3 and process.stderr().starts_with("rebuttal: {folder}")
    expect queued_letter() is none and Clerk.shown.size == visits
    expect read_file(if "{folder}" == "drafts" { "aside/D1/letter.md" } else { draft_file })
      == draft
  })
}

test "nothing is queued once the clerk has lost access to one of the four folders" {
  folder = each(desk_folders)
  pause = each(Pause.all)
  at_desk(() => {
    write_file("{folder}/.keep", "")
    process = start_and_pause(pause)
    set_mode(folder, 0)
    process.type_text("y\n")
    expect process.wait_for_exit(2h) == 3 and queued_letter() is none
  })
}

test "text that was saved before drafts/ went away is pointed out when it's back" {
  at_desk(() => {
    write_file("share/D1/letter.md", partial)
    make_link("share", "drafts")
    process = start_editing(good)
    move("share", "away")
    expect process.wait_for_exit(2h) == 3 and queued_letter() is none

    move("away", "share")
    leftover = run_command("D1", input: "n\n").stdout.lines()[1].trim_prefix("  - drafts/")
    expect read_file("share/{leftover}") == good
  })
}

test "whenever a drive goes away, what's on it still holds the letter back" {
  (folder, file): (Path, Str) = each(("answered", "D1.json"), ("exhibits", "D1/slip.pdf"))
  at_desk(() => {
    write_file("share/.keep", "")
    make_link("share", folder)
    process = start_editing(good)
    process.type_text("n\n")
    write_file("share/{file}", "From another machine")
    _ = interfere_at_each_operation(process, () => move("share", "away"))
    expect queued_letter() is none and read_file(draft_file) == good
  })
}
