import system { FakeDisk }
import ./disputes { Dispute }
import ./rulebook { Reason, Requirements }
import ./calendar

with Fs, Disk, FileInfo, FileControl = FakeDisk.new()

fn case_opened(days_ago: Int) -> Case {
  opened = calendar.today().plus_days(-days_ago) else panic("that's a date")
  reason = Reason { title: "Not received", response_days: 30, sections: ["A"] }
  Case {
    dispute: Dispute { id: "CB/1", network: "red", reason_code: "13.1", opened },
    rules: Requirements { reason, max_bytes: 40 },
  }
}

test "a letter that passes is queued with the sections that it supplies" {
  case = case_opened(30)
  expect submit(case, "## Extra\ny\n## Unused\n## A\nx\n") is :queued(_, none)
  expect is_queued(case)
  expect io.read_text("queue/CB%2F1.json")
    == `{"dispute":"CB/1","network":"red","reason_code":"13.1","queued_on":"`
      + "{calendar.today()}"
      + `","sections_supplied":["Extra","A"],"letter":"## Extra\ny\n## Unused\n## A\nx\n",`
      + `"exhibits":[]}`
}

test "a sign-off stays in the letter and counts toward its size, but supplies no section" {
  case = case_opened(0)
  signed = "## A\nx\n## Extra\nSincerely,\nAnn Lee\n"
  expect submit(case, signed.pad_end(41, 'x')) == :refused([:oversized(41, 40)])
  :queued(submission, _) = submit(case, signed) else panic("the letter passes")
  expect submission.letter == signed and submission.sections_supplied == ["A"]
}

test "a letter that fails leaves nothing in the queue" {
  expect submit(case_opened(0), "## B\nx") == :refused([:missing_section("A")])
  expect submit(case_opened(0), "## A\n{"x".repeat(36)}") == :refused([:oversized(41, 40)])
  expect submit(case_opened(31), "## A\nx") is :refused([:late(_)])
  expect io.list_names("queue") == [] and not io.exists("answered")
}

test "a queued letter isn't replaced" {
  case = case_opened(0)
  _ = submit(case, "## A\nfirst")
  expect submit(case, "## A\nsecond") == :already_answered
  io.remove(answered_path(case))
  expect submit(case, "## A\nsecond") fails io.Error { reason: :exists, .. }
  expect json.decode<Submission>(io.read(queued_path(case))).letter == "## A\nfirst"
}

test "a file that was queued before there were exhibits still reads" {
  earlier = `{"dispute":"D1","network":"red","reason_code":"13.1","queued_on":"2027-01-06",`
    + `"sections_supplied":["A"],"letter":"## A\nx"}`
  expect json.decode<Submission>(earlier).exhibits == []
}

test "the deadline can pass while the exhibits are read" {
  case = case_opened(30)
  last_day = calendar.today()
  Fs.write_file("exhibits/CB%2F1/slip", "Signed")
  now = Clock.now()
  Clock.now.answer_next(now)
  Clock.now.answer_next(now + 24h)
  expect submit(case, "## A\nx\nExhibit: slip") == :refused([:late(last_day)])
  expect not is_queued(case)
}

test "approved exhibits are only queued while they have the same bytes" {
  case = case_opened(0)
  text = "## A\nx\nExhibit: slip"
  Fs.write_file("exhibits/CB%2F1/slip", "Signed")
  :ready(listed) = review(case, text) else panic("the letter passes")

  Fs.write_file("exhibits/CB%2F1/slip", each("SIGNED", "Signed twice"))
  expect submit(case, text, listed.exhibits) == :exhibits_changed and not is_queued(case)

  Fs.write_file("exhibits/CB%2F1/slip", "Signed")
  expect submit(case, text, listed.exhibits) == :queued(listed, none)
}
