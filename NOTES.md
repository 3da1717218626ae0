# Notes

## Rules that must always hold
1. A queued letter has every section that its reason code requires, and none of those is empty. Nothing
   from a `Sincerely,` line to the next heading ever counts as a section's evidence.
2. A queued letter and its exhibits together never exceed the network's limit in bytes.
3. Nothing is queued after the response deadline, even if it passed while the editor was open or a
   question waited.
4. What I wrote is never thrown away, whether or not the letter passes, and following the program's own
   advice never costs me text that I had saved.
5. A letter that passes is queued just as I wrote it, with a true record of its sections. It carries
   exactly the exhibits that it cites, all from its own dispute's folder, with the very bytes that were
   checked.
6. A dispute is never queued while its file is in queue/ or answered/, so a letter is never replaced or
   doubled, even if two clerks answer the same dispute.
7. The program never puts a letter in answered/ that didn't reach the queue.
8. The program never changes an exhibit, and checking creates or changes no file.
9. `--queue` never opens an editor or changes my draft. It queues nothing without my yes to `Queue it?`,
   and then only the letter and the exhibits that it listed.
10. Nothing is queued while answered/, queue/, exhibits/ or drafts/ is there but can't be looked in.
11. The editor never opens without a fresh look that finds the dispute in time and unanswered.

## Other rules
- Today's date is the clerk's machine's, in its own zone or the one in `TZ`. The opening date is day 0,
  and the last day counts in full, with no margin before midnight: a dispute opened on 1 January with
  30 days can be answered until the end of 31 January.
- A passing draft is queued without a question whenever the editor ends normally, even after `:q!`.
- The editor works on a temporary copy of the draft, which stays if the editor leaves a swap file beside
  it. A swap file that it keeps in another folder isn't pointed out.
- A section starts at a line that begins with `## `, and runs to the next such line or to the
  sign-off. Its title has to match exactly, apart from spaces around it. Sections may be reordered,
  and others may be added.
- A heading with only spaces after `## ` ends the section above it, but is neither recorded nor listed.
  Any other character is a name, even one that doesn't show.
- Any visible character in a section is a body, even a subheading. Whitespace and invisible
  characters aren't, and nor is a line that begins with `Exhibit:`. A required section that appears
  twice needs a body both times, but a citation in only one place.
- An exhibit that's cited below a sign-off is sent, but no section holds that citation.
- The size is that of the letter as saved, in UTF-8, plus each cited exhibit's own bytes, once. The
  record and base64 don't count. Nothing is stripped from the letter.
- Problems are listed in this order: missing and empty sections, sections that cite no exhibit, missing
  and empty exhibits, uncited exhibits, the size, the deadline and lost characters.
- The spaces around a cited name are the same ones as around a title, so a file whose name begins or
  ends with one has to be renamed before it can be cited. So does one whose name isn't UTF-8.
- An exhibit that can't be opened gives exit 3 in place of any problems, even if it isn't cited. So
  does a cited one whose size changes in the instant between being measured and being read.
- If exhibits/ID is itself a link, the exit code is 3, since it could lead to another dispute's files.
  If it's a plain file, there are no exhibits. exhibits/ may be a link.
- A wrong title in any reason code's `needs_exhibit` stops every dispute, as other mistakes in
  rules.json do. A title may be repeated there.
- `--check` looks only at the kept draft. It doesn't see text in an open editor, or point out what an
  interrupted run left.
- Bytes from the editor that aren't UTF-8 become U+FFFD (�). A letter with that character is refused,
  wherever it came from, and the draft that it replaces is copied first. So a title in rules.json can't
  have one.
- The editor isn't opened for a dispute that's open in another run.
- The draft stays after the letter is queued.
- answered/ is looked at again just before the letter is queued, so an answer from another machine
  during the edit, or while `Queue it?` waits, ends the run with exit 1. If it's only in queue/ by
  then, the exit code is 3.
- The four folders are also looked at when the editor closes normally, and after a yes to any question.
  One that doesn't lead to a folder is reported ahead of a late, queued or answered dispute, and in place
  of the letter's problems.
- The dispute and its rules are read once, when the run starts. An existing draft isn't updated if
  they have changed, but it's checked against the new ones.
- disputes.csv has to be well-formed UTF-8 CSV throughout, so a broken row stops every dispute.
- A mistake in the dispute's row, such as an opening date after tomorrow, is reported even if the
  dispute is already queued or answered.
- A dispute that's listed twice is refused. So is a reason code with no sections, since a blank letter
  would pass. A repeated id or a bad row is reported ahead of ids that differ only in case.
- The draft is read again before it's reopened, so you can change it while the question waits. If it's
  changed while the editor is open, that version is copied, the editor's text becomes the draft, and
  the run ends with nothing queued. A draft that isn't UTF-8 is left alone, and stops the run.
- Any file in the draft's folder with `.md` in its name is pointed out as left by an interrupted run,
  apart from those named after letter.md and backups that end in `~` or `.bak`.
- The steps for recovery are for one of vim's swap files at a time, the newest first. Kate's get the
  same message as other leftovers.
- At a question, the end of input means no. Enter means no at `Queue it?`, and yes at the others.
- `--queue` keeps the dispute open while its question waits, so other runs are refused, apart from
  `--check`. The queued date is that of the yes.
- In file names, an id is percent-encoded, so CB/1 is queued as queue/CB%2F1.json.
- The details at the top of a letter aren't compared with the dispute, so a stale amount passes.
- Markdown comments and code blocks aren't special, so a heading or a body in one counts.
- An exhibit that's still being copied is sent as it stands.
- A cited name has to match byte for byte, so ç differs from c with a combining cedilla. A name with a
  character such as U+10FE80 can't be cited.
- A swap file of letter.md itself isn't pointed out.
- If a wrapper exits 0 after the editor crashes, a passing draft is queued without the unsaved text.
