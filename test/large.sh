#!/bin/sh
# Tries a letter of 20 MB on each side of its limit, with 200,000 other disputes.
set -eu
unset VISUAL

awk -v today="$(date +%Y-%m-%d)" 'BEGIN {
  print "id,network,reason_code,opened"
  for (i = 0; i <= 200000; i++) print "D" i ",red,1," today
}' > disputes.csv
cat > rules.json <<'END'
{"networks": {"red": {"max_bytes": 20000000, "reasons": {
  "1": {"title": "Not received", "response_days": 30, "sections": ["Receipt", "Delivery"]}}}}}
END
awk 'BEGIN {
  print "## Receipt\nAttached.\n## Delivery"
  for (i = 0; i < 1000000; i++) print "Signed.\n## Exhibit " i
}' | head -c 20000001 > over
head -c 20000000 over > exact

code=0
EDITOR='cp over' "$PROGRAM" D200000 < /dev/null > out 2> err || code=$?
test "$code" = 1
grep -qF "the letter is 20000001 bytes, and the network's limit is 20000000" out
cmp over drafts/D200000/letter.md
test ! -e queue/D200000.json

EDITOR='cp exact' "$PROGRAM" D200000 < /dev/null > out
grep -qF '(20000000 of 20000000 bytes)' out
test -s queue/D200000.json
cmp queue/D200000.json answered/D200000.json

rm queue/D200000.json answered/D200000.json
echo y | "$PROGRAM" --queue D200000 > out
grep -qF 'Queued queue/D200000.json (20000000 of 20000000 bytes)' out
cmp queue/D200000.json answered/D200000.json
cmp exact drafts/D200000/letter.md
