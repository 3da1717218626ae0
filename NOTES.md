# Notes

## Open questions
- **Whose calendar sets the deadline?** The spec names no time zone. Today's date is taken from the
  clerk's machine. If a network counts days in a zone that's ahead of it, run with `TZ` set to that zone.
- **Is the opening date day 0 or day 1?** It's taken as day 0, and the last day counts in full: a
  dispute opened on 1 January with 30 days can be answered until the end of 31 January. For a network
  that counts the opening date as day 1, put one day fewer in rules.json.
- **Where do the disputes, the networks' rules and the queue live?** The spec doesn't say, so they're
  files in the folder that the command runs in. No network's rules are built in.

## Rules that must always hold
1. A queued letter has every section that its reason code requires, and none of those is empty.
2. A queued letter is never larger than the network's limit in bytes.
3. Nothing is queued after the response deadline, even if it passed while the editor was open.
4. What I wrote is never thrown away, whether or not the letter passes.
5. A letter that passes is queued just as I wrote it, with a true record of its sections.
6. A letter in the queue is never replaced or doubled, even if two clerks answer the same dispute.
