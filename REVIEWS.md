# Reviews

## 2027-01-07, at d300652
I ran the built program on these, and found two bugs.
- Both sides of the deadline and of the size limit, midnight during an edit and during `Queue it?`,
  time zones, and odd dates, ids, columns and rules.
- Letters with a byte-order mark, CR LF, lost characters, and near misses of headings, sign-offs and
  citations. Exhibits with odd names, or the same contents twice.
- vim and ed in a terminal, with Ctrl-C, Ctrl-Z, Ctrl-D and a hangup. Editors that fail, don't wait or
  remove their file. Kills during the edit and during the write, and a write that's cut short.
- Links in place of each folder and of the draft, 20 runs at once, and `--check` piped into `--queue`.
- A 100 MB exhibit, and letters with a million sections or citations. Each letter took under a second.

I didn't try several user accounts, a real network drive or a disk that ignores case.

### Bugs
Both use example/rules.json, D1 with the code R1 and opened today, and this drafts/D1/letter.md:

    ## Refund policy
    No refunds.
    ## Proof that the policy was accepted
    Ticked.

**1. A dispute is answered twice if answered/ is a link to a drive that's away.**

    mkdir -p share/answered && ln -s share/answered answered
    echo y | rebuttal --queue D1    # Queued, with its copy.
    mv queue/D1.json sent           # The sender takes it.
    echo y | rebuttal --queue D1    # Rightly refused, as already answered.
    mv share away                   # The drive is unmounted, and `ls answered/` fails.
    echo y | rebuttal --queue D1

- Right answer: exit 3, with nothing queued. NOTES.md says that "if either folder can't be looked in,
  the exit code is 3", and that a letter is never doubled (rules 6 and 8).
- What it did: it said `Ready`, queued a second letter and exited with 0. Only afterward did it warn
  that the copy couldn't be saved, and nothing said that D1 had been answered. An ordinary run does the
  same, and so does one whose drive goes away while `Queue it?` waits. `--check` says `Ready`.

**2. Two unused columns with one name stop every dispute.** This is minor, since the error is plain.

    id,network,reason_code,opened,note,note
    D1,examplecard,R1,2027-01-07,a,b

- Right answer: `EDITOR=true rebuttal D1` queues the letter, as it does if the last column is `memo`.
  README.md says "Other columns are ignored", and no row is broken.
- What it did: exit 2, with `disputes.csv: two columns have the same name, on line 1`. `note,Note`
  does the same.

### For the owner to decide
README.md or NOTES.md allows each of these, and I saw each happen. They can waste the one answer.
1. **Should a passing letter go if exhibits/ is a link to a drive that's away?** That counts as having
   no exhibits. A letter that had just been refused for not citing slip.pdf was then queued without it,
   and with no warning.
2. **Should the rules and the dispute's row be read again before queuing?** While `Queue it?` waited, I
   lowered the limit to 10 bytes, and a yes queued 75. Correcting `opened` to 2020 didn't stop it either.
3. **Should a swap file of letter.md itself be pointed out?** With `--queue`, it's natural to edit
   letter.md directly. After a hangup in vim left `.letter.md.swp`, `--queue` queued the older text and
   didn't mention it. The same goes for a swap file in another folder, which you've accepted.
4. **Should near misses count as evidence?** A required section passes if all that it holds is `---`,
   `##`, `##Notes`, `# Appendix`, `exhibit: a` or an indented `Exhibit: a`. So does `Regards,` and a
   name, which you've accepted.
5. **Should an exhibit that's still being written be sent?** During a pause in its copying, 6 of its
   12 bytes were queued.
6. **Should the draft be copied before an editor empties it?** One that saved an empty file and ended
   normally left an empty draft, with no copy of the earlier text.

You've already accepted these, and they're as described:
- A kill just after the letter is queued leaves no copy. Once the letter was taken, it was queued again.
- `:q!`, or an editor that doesn't wait, queues a passing draft without the changes being made to it.
- Text that's saved in another encoding has to be retyped. A Russian word became `������`.
