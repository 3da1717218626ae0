// Text that an interrupted run left is pointed out, and the advice costs no saved text.
import server/scenarios {
  CommandResult, main_host, read_file, run_command, set_disk_fault, start_command, wait, write_file,
}
import ./desk {
  Clerk, Desk, FakeClerk, Visit, at_desk, draft_file, good, goods_not_received, last_look, move,
  nothing_was_queued, partial, queue, queue_file, start_editing,
}

with scenarios, Clerk = FakeClerk {}

// Returns the text of each file in D1's folder, by its name.
fn draft_folder() -> Map<Text, Text> {
  var files = Map<Text, Text>()
  main_host().edit_disk(disk => {
    for file, contents in disk.files {
      if file.strip_prefix("drafts/D1/") is some(name) { files[name] = contents.utf8_lossy() }
    }
  })

  files
}

// `hidden_crash` is one behind a wrapper, such as a terminal window, that exits with 0.
type Ending = hangup | crash | hidden_crash | run_is_killed

data Interruption { saves: Text?, ending: Ending, swap_extension: Text }

// Goes on without any earlier leftovers, and has the editor leave a swap file.
fn interrupt_edit(interruption: Interruption) {
  exit_code: u8 = if interruption.ending is :hidden_crash { 0 } else { 137 }
  Clerk.will([
    Visit {
      saves: interruption.saves,
      swap_extension: interruption.swap_extension,
      lasts: 1m,
      exit_code,
    },
  ])

  process = start_command("D1")
  wait(10s)
  if process.stdout().contains("Go on without it?") { process.type_text("y\n") }
  wait(10s)
  match interruption.ending {
    :hangup => process.signal(:hup)
    :run_is_killed => process.signal(:kill)
    :crash | :hidden_crash => process.type_text("n\n")
  }

  wait(2m)
}

test "text that a killed run left is pointed out, and never removed" {
  at_desk(() => {
    start_editing(good).signal(:kill)
    wait(2h)

    declined = run_command("D1", input: "n\n")
    expect declined.exit_code == 1 and Clerk.shown.size == 1
    leftover = declined.stdout.lines()[1].trim_prefix("  - ")
    expect read_file(leftover) == good

    Clerk.will([Visit { saves: good }])
    expect run_command("D1", input: "y\n").exit_code == 0
    expect read_file(leftover) == good
  })
}

test "unsaved text that vim rescued when the terminal closed is pointed out" {
  at_desk(() => {
    swap_file = "drafts/D1/.tmp-1-2-3-4-draft.md.swp"
    write_file(swap_file, "An hour of typing")
    declined = run_command("D1", input: "n\n")
    expect declined.stdout.contains("\n  - {swap_file}\n")
    expect declined.exit_code == 1 and Clerk.shown.is_empty()
  })
}

test "a failed editor's text that can't be saved is left for the next run" {
  at_desk(() => {
    Clerk.will([Visit { saves: good, lasts: 1h, exit_code: 1 }])
    process = start_command("D1")
    wait(10s)
    set_disk_fault(:full)
    expect process.wait_for_exit(2h) == 3

    set_disk_fault(:ok)
    leftover = run_command("D1", input: "n\n").stdout.lines()[1].trim_prefix("  - ")
    expect read_file(leftover) == good
  })
}

test "however edits end, each swap file keeps the text that it's recovered from" {
  has_draft = each(false, true)
  first = Interruption {
    saves: each(none, "Saved once."),
    ending: each(Ending.all),
    swap_extension: each("swp", "kate-swp"),
  }

  second = Interruption {
    saves: each(none, "Saved again."),
    ending: each(Ending.all),
    swap_extension: "swo",
  }

  at_desk(() => {
    if has_draft { write_file(draft_file, partial) }
    interrupt_edit(first)
    interrupt_edit(second)

    files = draft_folder()
    swap_files = files.keys().filter(name => name.starts_with(".tmp"))
    expect swap_files.size == 2
    for name in swap_files {
      expect files.get(name.trim_prefix(".").cut_last('.').0) == files.get(name)
    }
  })
}

test "an edit that leaves no swap file leaves no working copy" {
  saves: Text? = each(none, partial)
  exit_code: u8 = each(0, 1)
  at_desk(() => {
    write_file("drafts/D1/.earlier.md.swp", "Typed last week")
    Clerk.will([Visit { saves, exit_code }])
    _ = run_command("D1", input: "y\nn\n")
    expect Clerk.shown.size == 1
    expect draft_folder().keys().all(name => name.starts_with("letter.md") or name.contains(".swp"))
  })
}

test "whatever is pointed out, putting it in the draft's place costs no saved text" {
  name = each("tmp-1.md", "tmp-1.md.save", "#tmp-1.md#", ".tmp-1.md.swp", ".tmp-1.md.kate-swp")
  command = each("D1", "--queue D1")
  earlier_copy: Str? = each(none, partial, good.upper_ascii(), good)
  at_desk(Desk { draft: good }, () => {
    if earlier_copy is some(text) { write_file("{draft_file}.1", text) }
    write_file("drafts/D1/{name}", "## Rec")
    for _ in 0..2 {
      expect run_command(command, input: "n\n").stdout.contains(name)
    }

    expect read_file(draft_file) == good

    move("drafts/D1/{name}", "drafts/D1/letter.md")
    expect draft_folder().values().count(text => text == good) == 1
    if earlier_copy is some(text) { expect read_file("{draft_file}.1") == text }
  })
}

test "the steps are for vim's newest swap file, and are safe to paste" {
  at_desk(Desk { draft: good }, () => {
    write_file("drafts/D1/.a.md.swp", "Typed last week")
    wait(1m)
    write_file("drafts/D1/.b $x.md.swo", "Typed today")
    wait(1m)
    write_file("drafts/D1/.c.md.kate-swp", "Typed in Kate")
    expect queue("n\n").stdout
      == """
        An interrupted run left text that may be newer than the draft:
          - drafts/D1/.a.md.swp
          - drafts/D1/.b $x.md.swo
          - drafts/D1/.c.md.kate-swp
        To make the newest swap file's text the draft, answer no and run:
            cp drafts/D1/letter.md.1 'drafts/D1/b $x.md'
            vim -r 'drafts/D1/.b $x.md.swo' -c 'wq! drafts/D1/letter.md'
        The draft as it is now has a copy in drafts/D1/letter.md.1.
        Once you've seen that drafts/D1/letter.md is whole, or if you don't need that text, run:
            rm 'drafts/D1/.b $x.md.swo'
            mv 'drafts/D1/b $x.md' 'drafts/D1/b $x.md'.bak
        Then run this again, for any other file that's listed.
        """
        + "\nGo on without it? [Y/n] "
  })
}

test "--queue copies the draft once for its advice, and can go on without the swap file" {
  draft = "## Order confirmation\nConfirmed by email.\n## Proof of delivery\nAnn signed for it.\n"
  advice = """
    An interrupted run left text that may be newer than the draft:
      - drafts/D1/.tmp-1-draft.md.swp
    To make the newest swap file's text the draft, answer no and run:
        cp drafts/D1/letter.md.1 drafts/D1/tmp-1-draft.md
        vim -r drafts/D1/.tmp-1-draft.md.swp -c 'wq! drafts/D1/letter.md'
    The draft as it is now has a copy in drafts/D1/letter.md.1.
    Once you've seen that drafts/D1/letter.md is whole, or if you don't need that text, run:
        rm drafts/D1/.tmp-1-draft.md.swp
        mv drafts/D1/tmp-1-draft.md drafts/D1/tmp-1-draft.md.bak
    Then run this again, for any other file that's listed.
    """
  asked = "{advice}\nGo on without it? [Y/n] "
  contents = "(82 of 10000 bytes), with:\n  - Order confirmation\n  - Proof of delivery\n"
  at_desk(Desk { ..goods_not_received, draft }, () => {
    write_file("drafts/D1/.tmp-1-draft.md.swp", "unsaved\n")
    expect queue("n\n") == CommandResult { exit_code: 1, stdout: asked, stderr: nothing_was_queued }
    expect queue("\ny\n") == CommandResult {
      stdout: "{asked}Ready {contents}{last_look}Queued {queue_file} {contents}",
    }

    expect draft_folder().keys().filter(name => name.starts_with("letter.md.")) == ["letter.md.1"]
    expect read_file("{draft_file}.1") == draft
  })
}
