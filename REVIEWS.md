# Reviews

## 2027-01-07, at d300652
I ran the built program on these, and found two bugs.
- Both sides of the deadline and of the size limit, midnight during an edit and during `Queue it?`,
  time zones, and odd dates, ids, columns and rules.
- Letters with a byte-order mark, CR LF, lost characters, and near misses of headings, sign-offs and
  citations. Exhibits with odd names, or the same contents twice.
- vim and ed in a terminal, with Ctrl-C, Ctrl-Z, Ctrl-D and a hangup. Editors that fail, don't wait or
  remove their file. Kills during the edit and during the write, and a write that's cut short.
- Links in place of each folder and of the draft, 20 runs at once, and `--check` piped into `--queue`.
- A 100 MB exhibit, and letters with a million sections or citations. Each letter took under a second.

I didn't try several user accounts, a real network drive or a disk that ignores case.

### Bugs
Both use example/rules.json, D1 with the code R1 and opened today, and this drafts/D1/letter.md:

    ## Refund policy
    No refunds.
    ## Proof that the policy was accepted
    Ticked.

**1. A dispute is answered twice if answered/ is a link to a drive that's away.**

    mkdir -p share/answered && ln -s share/answered answered
    echo y | rebuttal --queue D1    # Queued, with its copy.
    mv queue/D1.json sent           # The sender takes it.
    echo y | rebuttal --queue D1    # Rightly refused, as already answered.
    mv share away                   # The drive is unmounted, and `ls answered/` fails.
    echo y | rebuttal --queue D1

- Right answer: exit 3, with nothing queued. NOTES.md says that "if either folder can't be looked in,
  the exit code is 3", and that a letter is never doubled (rules 6 and 8).
- What it did: it said `Ready`, queued a second letter and exited with 0. Only afterward did it warn
  that the copy couldn't be saved, and nothing said that D1 had been answered. An ordinary run does the
  same, and so does one whose drive goes away while `Queue it?` waits. `--check` says `Ready`.

**2. Two unused columns with one name stop every dispute.** This is minor, since the error is plain.

    id,network,reason_code,opened,note,note
    D1,examplecard,R1,2027-01-07,a,b

- Right answer: `EDITOR=true rebuttal D1` queues the letter, as it does if the last column is `memo`.
  README.md says "Other columns are ignored", and no row is broken.
- What it did: exit 2, with `disputes.csv: two columns have the same name, on line 1`. `note,Note`
  does the same.

### For the owner to decide
README.md or NOTES.md allows each of these, and I saw each happen. They can waste the one answer.
1. **Should a passing letter go if exhibits/ is a link to a drive that's away?** That counts as having
   no exhibits. A letter that had just been refused for not citing slip.pdf was then queued without it,
   and with no warning.
2. **Should the rules and the dispute's row be read again before queuing?** While `Queue it?` waited, I
   lowered the limit to 10 bytes, and a yes queued 75. Correcting `opened` to 2020 didn't stop it either.
3. **Should a swap file of letter.md itself be pointed out?** With `--queue`, it's natural to edit
   letter.md directly. After a hangup in vim left `.letter.md.swp`, `--queue` queued the older text and
   didn't mention it. The same goes for a swap file in another folder, which you've accepted.
4. **Should near misses count as evidence?** A required section passes if all that it holds is `---`,
   `##`, `##Notes`, `# Appendix`, `exhibit: a` or an indented `Exhibit: a`. So does `Regards,` and a
   name, which you've accepted.
5. **Should an exhibit that's still being written be sent?** During a pause in its copying, 6 of its
   12 bytes were queued.
6. **Should the draft be copied before an editor empties it?** One that saved an empty file and ended
   normally left an empty draft, with no copy of the earlier text.

You've already accepted these, and they're as described:
- A kill just after the letter is queued leaves no copy. Once the letter was taken, it was queued again.
- `:q!`, or an editor that doesn't wait, queues a passing draft without the changes being made to it.
- Text that's saved in another encoding has to be retyped. A Russian word became `������`.

## 2027-01-07, at 9bc36bf
I looked where the review above didn't, and found two more bugs. The code is the same, so its two stand.
- Recovering text as the program advises, after a hangup or a crash of vim. vim's `:w` to letter.md and
  `:saveas`, an editor behind a wrapper, old leftovers, and the draft's folder deleted during an edit.
- Midnight, or another machine's answer, at the other two questions. Replies typed ahead, closed or
  full standard streams, and odd options.
- About 4,200 runs with an I/O error, a denial or a hangup put in at one system call, by strace. None
  lost text or queued a wrong letter. A few left no copy, with exit 3, as README.md says.
- 3,000 drawn letters with exhibits, each within a byte of its limit, against a model in Python. They
  agreed, except that an exhibit can't be cited if its name has a private-use character such as U+10FE80.
- Repeated keys and odd numbers in rules.json, and ids of up to 251 characters. Two million disputes,
  16,000 columns, 30,000 exhibits and 20,000 copies of a draft each took under two seconds.

I didn't try several user accounts, a real network drive or a disk that ignores case either.

### Bugs
Both use example/rules.json, D1 with the code R1, and the four-line draft from the review above.

**3. After a hangup, recovering a letter of over about 4 KB as advised loses part of it.** D1 opened today.

    seq -f 'Message %g in a long thread with the customer.' 150 >> drafts/D1/letter.md  # 7,167 bytes.
    EDITOR=vim rebuttal D1          # Add the line NEW under the first heading, and close the terminal.
    echo n | rebuttal --queue D1    # Says to use vim -r, and to move the text to letter.md.
    vim -r drafts/D1/.tmp-*.swp     # Then :wq.
    mv drafts/D1/tmp-*.md drafts/D1/letter.md && rm drafts/D1/.tmp-*.swp
    echo y | rebuttal --queue D1

- Right answer: the recovered letter has all 155 lines. NOTES.md says "What I wrote is never thrown
  away" (rule 4), and these are the program's own steps. After the same edit and hangup in
  `vim drafts/D1/letter.md`, without the program, `vim -r` gives all 155.
- What it did: it left a swap file that vim 9.0 could only partly recover. Messages 79 to 150 became the
  one line `???LINES MISSING`. vim warned of that (E312), but the program didn't. The `mv` replaced the
  only whole version, and the cut letter was `Ready` and was queued, with that line in it and exit 0.
- It also happened at 4,296 bytes, and after `kill -9` of vim. It didn't at 3,356 bytes, or after a `:w`
  in that session, or when I first copied letter.md to the `tmp-…-draft.md` that the swap file names.

**4. The editor opens on a dispute that's late.** This is minor, since nothing is queued. D1 opened 20
days ago, and this starts three seconds before midnight. A `TZ` such as `XXX-6:45:10` can arrange that.

    echo y | EDITOR='date; sleep 4; true' rebuttal D1

- Right answer: the editor doesn't open again, and the run ends with exit 1. NOTES.md says "The editor
  isn't opened for a dispute that's already late", and no edit can mend that problem.
- What it did: it listed `the response deadline was 2027-01-07`, asked `Reopen the draft? [Y/n]`, opened
  the editor at 00:00:01, and then refused and asked again. If midnight passes while
  `Go on without it?` waits, the editor opens with no word of the deadline. It also reopens on a dispute
  that reached answered/ while `Reopen the draft?` waited.

### For the owner to decide
README.md or NOTES.md allows each of these, and I saw each happen. All but the last can waste the one answer.

7. **Should documents that aren't exhibits be pointed out?** A letter that cited nothing was queued with
   no warning, and without exhibits/D1/scans/a.pdf or a link at exhibits/D1/b.pdf. So was one for the id
   `CB 7`, whose documents were in `exhibits/CB 7/` and not `exhibits/CB%207/`.
8. **Should the details at the top of a letter be compared with the dispute?** After I corrected the
   amount to 59.90 in disputes.csv, a later run queued `Amount: 599.00`. D1's draft, copied for D2, was
   queued with `Dispute: D1` in it. The `Ready` list shows neither.
9. **Should an editor that changed nothing replace a newer draft?** In vim, `:w! drafts/D1/letter.md`
   and then `:q!` put the older text back as the draft. That run says that the newer is in letter.md.1,
   but a later `--queue` queues the older one and doesn't mention it.
10. **Should text that's saved under another name hold the letter back?** After `:saveas` to
    drafts/D1/mine.md and `:q`, the older text was queued at once. Such a file is only pointed out if
    it's there when a run starts.
11. **Should a heading count inside a Markdown comment or code block?** Both sections passed with only
    `<!-- TODO -->` under the first, and the second commented out, with `-->` as its body.
12. **Should a reply that's typed before the list appears count?** Typing `y` twice at
    `Go on without it?` also answered `Queue it?`, with no last look.
13. **Should a draft that's put off always open again?** An editor that saved a Latin-1 `é` and ended in
    an error, as `:cq` does, left a draft that stops later runs with exit 3 until it's converted by hand.
