// Mistakes in the settings, disputes.csv and rules.json, and the ids that a dispute may have.
import server/scenarios {
  CommandResult, main_host, read_file, remove_file, run_command, write_file,
}
import ./desk {
  Clerk, Desk, FakeClerk, Visit, at_desk, bad_setup, changes_tried, check, draft_file_of, good,
  good_is_ready, list_disputes, queue, queued_letter, replace_in,
}

with scenarios, Clerk = FakeClerk {}

// Each pair of these would share a file if a character were dropped, replaced or left as it is.
const similar_ids = ["CB/1", "CB%2F1", "CB_1", "CB1", "CB10", "CB1.json", "../CB1", "CB1/letter.md"]

table IdPart | text: Str {
  dot        | "."
  slash      | "/"
  backslash  | `\`
  escape     | "%2E"
  letter     | "a"
}

type IdParts = List<IdPart> where it.size <= 4

test "a run that can't start says why" {
  at_desk(Desk { variables: [] }, () => {
    expect run_command("D1") == bad_setup("set VISUAL or EDITOR to your editor's command")
    expect run_command("D9") == bad_setup("disputes.csv: there is no dispute D9")
    expect run_command("D3") == bad_setup("rules.json: the network red has no reason code 99")
    replace_in("rules.json", "30", "-1")
    expect run_command("D1")
      == bad_setup(`rules.json: "networks.*.reasons.*.response_days, line 2": must be at least 0`)
    replace_in("rules.json", "-1", "30")
    replace_in("rules.json", "red", "blue")
    expect run_command("D1") == bad_setup("rules.json: there is no network red")
    replace_in("disputes.csv", "D2", "D1")
    expect run_command("D1") == bad_setup("disputes.csv: dispute D1 is listed more than once")
    replace_in("disputes.csv", "id,", "case,")
    expect run_command("D1") == bad_setup("disputes.csv: there is no id column")
    remove_file("disputes.csv")
    expect run_command("D1") == bad_setup("disputes.csv: no such file or folder")
    expect run_command("").exit_code == 2
  })
}

test "unused columns may share a name, and the others may not" {
  at_desk(Desk { draft: good }, () => {
    write_file(
      "disputes.csv",
      "id,network,reason_code,opened,note,note,amount, Amount\n"
        + "D1,red,13.1,2027-01-01,a,b,59.90,599.00\n",
    )
    expect check() == bad_setup("disputes.csv: two columns have the same name, on line 1")

    write_file(
      "disputes.csv",
      each(
        "id,network,reason_code,opened,note,note\nD1,red,13.1,2027-01-01,a,b\n",
        "id,network,reason_code,opened,note,Note\nD1,red,13.1,2027-01-01,a,b\n",
        "note,id,Note,network,reason_code,note,opened\na,D1,b,red,13.1,c,2027-01-01\n",
      ),
    )
    expect queue("y\n").exit_code == 0 and queued_letter() == good
  })
}

test "mistakes in other rows don't stop a dispute, and its id has to match exactly" {
  at_desk(() => {
    list_disputes("a1,red,13.1,2027-01-05\nA1,red,13.1,2072-01-05\nB2,red,13.1,2020-01-01\n")
    expect run_command("B2")
      == CommandResult { exit_code: 1, stderr: "rebuttal: the response deadline was 2020-01-31\n" }
    expect run_command("b2") == bad_setup("disputes.csv: there is no dispute b2")
  })
}

test "disputes with similar ids keep their own drafts and letters" {
  at_desk(() => {
    rows = similar_ids.map(id => "{id},red,13.1,2027-01-01")
    list_disputes(rows.join("\n"))
    for id in similar_ids {
      Clerk.will([Visit { saves: "{good}{id}" }])
      expect run_command(id).exit_code == 0
    }

    for id in similar_ids {
      expect read_file(draft_file_of(id)) == "{good}{id}"
      expect queued_letter("queue/{id.percent_encode()}.json") == "{good}{id}"
      expect queued_letter("answered/{id.percent_encode()}.json") == "{good}{id}"
    }
  })
}

test "ids that differ only in case are refused, whatever the disk" {
  ignores_case = each(true, false)
  at_desk(() => {
    main_host().edit_disk(disk => { disk.ignores_case = ignores_case })
    list_disputes("a1,red,13.1,2027-01-05\nA1,red,13.1,2027-01-05\n")
    write_file("drafts/a1/letter.md", good)
    expect run_command("A1") == bad_setup("disputes.csv: the ids A1 and a1 differ only in case")
    expect run_command("a1") == bad_setup("disputes.csv: the ids a1 and A1 differ only in case")
    expect Clerk.shown.is_empty() and queued_letter("queue/A1.json") is none
  })
}

test "an id that names another folder is a mistake in the list, and creates nothing" {
  id = each(".", "..")
  option = each("", "--check", "--queue")
  at_desk(() => {
    rows = [".", "..", "..."].map(listed => "{listed},red,13.1,2027-01-01\n")
    list_disputes(rows.join(""))
    write_file("drafts/.../letter.md", good)

    changes = changes_tried()
    expect run_command("{option} {id}", input: "y\n")
      == bad_setup("disputes.csv has an id that can't be used: \"{id}\"")
    expect changes_tried() == changes and Clerk.shown.is_empty()
    expect check("...") == CommandResult { stdout: good_is_ready }
  })
}

test "a listed id either works or is called a mistake, and never a disk fault" (parts: IdParts) {
  id = parts.map(part => part.text).join("")
  at_desk(() => {
    list_disputes("{id},red,13.1,2027-01-01")
    Clerk.will([Visit { saves: good }])
    expect run_command("'{id}'").exit_code == if id is "" | "." | ".." { 2 } else { 0 }
  })
}

test "an id that's listed again with spaces around it is refused" {
  at_desk(Desk { draft: good }, () => {
    list_disputes("D1,red,13.1,2027-01-01\n D1 ,red,13.1,2027-01-02\n")
    expect check() == bad_setup("disputes.csv: dispute D1 is listed more than once")
  })
}

test "a column that has to be there is named if it's missing" {
  column = each("network", "reason_code", "opened")
  at_desk(() => {
    replace_in("disputes.csv", column, "x")
    mistake = "{column}: there's no column with this name (no field matches 'x'), on line 2"
    expect check() == bad_setup("disputes.csv: {mistake}")
  })
}

test "a mistake in the list is worded for any id, and comes ahead of an unknown time zone" {
  is_zone_known = each(true, false)
  at_desk(Desk { variables: [if is_zone_known { "TZ=UTC0" } else { "TZ=No/Where" }] }, () => {
    list_disputes("CB 7,red,13.1,2072-01-05\n..,red,13.1,2072-01-05\n")
    expect check("'CB 8'") == bad_setup(`disputes.csv: there is no dispute "CB 8"`)
    expect check("..") == bad_setup(`disputes.csv has an id that can't be used: ".."`)

    attempt = check("'CB 7'")
    if is_zone_known {
      expect attempt == bad_setup(
        "disputes.csv: dispute CB 7 has the opening date 2072-01-05, which is after tomorrow"
      )
    } else {
      expect attempt.exit_code == 2 and attempt.stderr.starts_with("rebuttal: TZ is No/Where")
    }
  })
}

test "a misspelled rule is refused, and not ignored" {
  at_desk(Desk { needs_exhibit: ["Delivery"], draft: good }, () => {
    replace_in("rules.json", "needs_exhibit", "needs_exhibits")
    attempt = queue("y\n")
    expect attempt.exit_code == 2 and attempt.stdout == "" and queued_letter() is none
    expect attempt.stderr.starts_with("rebuttal: rules.json: ")
  })
}
