# Notes

## Rules that must always hold
1. A queued letter has every section that its reason code requires, and none of those is empty. Nothing
   from a `Sincerely,` line to the next heading ever counts as a section's evidence.
2. A queued letter and its exhibits together never exceed the network's limit in bytes.
3. Nothing is queued after the response deadline, even if it passed while the editor was open or a
   question waited.
4. What I wrote is never thrown away, whether or not the letter passes, and following the program's own
   advice never costs me text that I had saved.
5. A letter that passes is queued just as I wrote it, with a true record of its sections. It carries
   exactly the exhibits that it cites, all from its own dispute's folder, with the very bytes that were
   checked.
6. A dispute is never queued while its file is in queue/ or answered/, so a letter is never replaced or
   doubled, even if two clerks answer the same dispute.
7. The program never puts a letter in answered/ that didn't reach the queue.
8. The program never changes an exhibit, and checking creates or changes no file.
9. `--queue` never opens an editor or changes my draft. It queues nothing without my yes to `Queue it?`,
   and then only the letter and the exhibits that it listed.
10. Nothing is queued while answered/, queue/, exhibits/ or drafts/ is there but can't be looked in.
11. The editor never opens without a fresh look that finds the dispute in time and unanswered.

## Other rules
### The deadline
- Today's date is the clerk's machine's, in its own zone or the one in `TZ`. The opening date is day 0,
  and the last day counts in full: a dispute opened on 1 January with 30 days can be answered until the
  end of 31 January.
- A late letter isn't offered for reopening.

### The letter
- A section starts at a line that begins with `## `. Its title has to match exactly, apart from spaces
  around it. Sections may be reordered, and others may be added.
- A heading with only spaces after `## ` ends the section above it, but is neither recorded nor listed.
  Any other character is a name, even one that doesn't show.
- Any visible character in a section is a body, even a subheading or an indented `Sincerely,`. A line
  that begins with `Exhibit:` isn't, and nor are the invisible characters that src/letter.stet lists.
- Markdown comments and code blocks aren't special, so a heading or a body in one counts.
- A required section that appears twice needs a body both times, but a citation in only one place.
- The size is that of the whole letter as saved, in UTF-8, plus each cited exhibit's own bytes, once.
  The record and base64 don't count.
- Bytes from the editor that aren't UTF-8 become �. A draft that isn't UTF-8 is left alone, and stops
  the run.
- Problems are listed in this order: missing and empty sections, sections that cite no exhibit, missing
  and empty exhibits, uncited exhibits, the size, the deadline and lost characters.

### Exhibits
- Links, subfolders and files whose names begin with a dot aren't exhibits.
- A citation may be anywhere in the letter. Below a sign-off, the exhibit is sent but no section holds
  it. The record has each exhibit once, in order of first citation, in standard padded base64.
- A cited name has to match byte for byte, so ç differs from c with a combining cedilla. A name can't be
  cited if it begins or ends with a space, isn't UTF-8, or has a character such as U+10FE80.
- Exhibits are read afresh at each check. One that's still being copied is sent as it stands, and one
  that's too large is refused without being read.
- An exhibit that can't be opened gives exit 3 in place of any problems, even if it isn't cited. So
  does a cited one whose size changes between being measured and being read.
- If exhibits/ID is itself a link, the exit code is 3, since it could lead to another dispute's files.
  If it's a plain file, there are no exhibits.

### Drafts and recovery
- The editor works on a temporary copy of the draft. The draft keeps its permissions, and stays after
  the letter is queued.
- If the draft is changed while the editor is open, the editor's text becomes the draft, and nothing is
  queued. If it's deleted while `Reopen the draft?` waits, the editor reopens on what I last wrote.
- An ordinary edit replaces the draft with no copy, even one that empties it.
- If a wrapper exits 0 after the editor crashes, a passing draft is queued without the unsaved text.
- Any file in the draft's folder with `.md` in its name is pointed out as left by an interrupted run,
  apart from those named after letter.md and backups that end in `~` or `.bak`. So a swap file of
  letter.md itself isn't pointed out, and nor is one in another folder.
- The steps for recovery are for one of vim's swap files at a time, the newest first. Kate's get the
  same message as other leftovers.
- A swap file needs the temporary copy, so that stays beside it, though vim may warn that it has changed
  (E308). If it's missing, the steps remake it from the draft, which only gives the right letter if the
  draft hasn't changed since.
- `--check` doesn't see text in an open editor, or point out leftovers.

### Questions and other runs
- At a question, the end of input means no. Enter means no at `Queue it?`, and yes at the others. Case
  and surrounding spaces don't matter, and a reply that isn't `y`, `yes`, `n` or `no` asks again.
- A yes to `Reopen the draft?` or `Go on without it?` gets any refusal that a new run would, if the
  dispute has become late, queued or answered.
- `--queue` can't be given with `--check`. It keeps the dispute locked while its question waits, and the
  queued date is that of the yes.
- An answer from another machine during the edit, or while `Queue it?` waits, ends the run with exit 1.
  If it's only in queue/ by then, the exit code is 3.
- If the copy in answered/ can't be saved, the exit code is still 0, with a warning. A crash, or a disk
  fault that gives exit 3, can leave no copy and no warning. A later run doesn't make it, and can't tell
  that the dispute was answered once the letter is sent.
- The four folders are looked at once the dispute is read, when the editor closes normally, after each
  yes and just before queuing. A broken link or a plain file gives exit 3, ahead of a late, queued or
  answered dispute, and in place of the letter's problems.

### disputes.csv and rules.json
- disputes.csv has to be well-formed UTF-8 CSV throughout, so a broken row stops every dispute.
- None of its eleven columns may be repeated, whatever the case or the spaces around its name. Other
  columns are ignored, even if they share a name.
- The opening date may be as late as tomorrow. An id can't be `.`, `..` or empty, and one that's too
  long for the disk gives exit 3. Such mistakes stop only that dispute, and are reported even if it's
  already queued or answered.
- Two listed ids that differ only in the case of A to Z are both refused, though a repeated id or a bad
  row is reported first. An id that has been taken off the list isn't compared.
- Any mistake in rules.json stops every dispute, and that includes a field that it doesn't know. A limit
  is at least 1 byte, and no number of days is negative.
- A reason code has at least one section, since a blank letter would otherwise pass. Its titles are
  distinct, fit on a heading's line and have no �. `needs_exhibit` has only those, and may repeat one.
- An existing draft isn't updated if the dispute or its rules change, but it's checked against the new
  ones.
