#!/bin/sh
# Tries exhibits on a real disk: links, a pipe, a huge file, a large one and very many small ones.
set -eu
unset VISUAL EDITOR

today=$(date +%Y-%m-%d)
printf 'id,network,reason_code,opened\nD1,red,1,%s\nD2,red,1,%s\n' "$today" "$today" > disputes.csv
cat > rules.json <<'END'
{"networks": {"red": {"max_bytes": 100000000, "reasons": {"1": {
  "title": "Not received", "response_days": 30, "sections": ["Delivery"],
  "needs_exhibit": ["Delivery"]}}}}}
END

expect_problem() {
  code=0
  timeout 10 "$PROGRAM" --check D1 > out || code=$?
  test "$code" = 1
  printf "The letter can't be queued:\n  - %s\n" "$1" | diff - out
}

# exhibits/ needn't be there when the run starts.
cat > fill <<'END'
mkdir -p exhibits/D2
printf Signed > exhibits/D2/scan
sed 's/^Exhibit:$/It arrived.\
Exhibit: scan/' "$1" > filled && mv filled "$1"
END
EDITOR='sh fill' "$PROGRAM" D2 < /dev/null > out
grep -qF '"exhibits":[{"name":"scan","base64":"U2lnbmVk"}]' queue/D2.json

mkdir -p drafts/D1 exhibits/D1
printf '## Delivery\nIt arrived.\nExhibit: scan\n' > drafts/D1/letter.md  # This is 38 bytes.
ln -s ../D2/scan exhibits/D1/scan
mkfifo exhibits/D1/pipe
expect_problem 'the exhibit "scan" is missing'
rm exhibits/D1/scan

# This terabyte is sparse, so it takes no room.
dd if=/dev/null of=exhibits/D1/scan bs=1000000 seek=1000000 2> /dev/null
expect_problem \
  "the letter and its exhibits are 1000000000038 bytes, and the network's limit is 100000000"

head -c 99999963 /dev/urandom > exhibits/D1/scan
expect_problem \
  "the letter and its exhibits are 100000001 bytes, and the network's limit is 100000000"

head -c 99999962 /dev/urandom > exhibits/D1/scan
EDITOR=true "$PROGRAM" D1 < /dev/null > out
grep -qF '(100000000 of 100000000 bytes)' out
tr '"' '\n' < queue/D1.json | tail -n 2 | head -n 1 | base64 -d | cmp - exhibits/D1/scan
cmp queue/D1.json answered/D1.json

rm queue/D1.json answered/D1.json
echo y | "$PROGRAM" --queue D1 > out
tr '"' '\n' < queue/D1.json | tail -n 2 | head -n 1 | base64 -d | cmp - exhibits/D1/scan
cmp queue/D1.json answered/D1.json

rm queue/D1.json answered/D1.json
printf x > exhibits/D1/scan
awk 'BEGIN {
  for (i = 0; i < 20000; i++) {
    file = "exhibits/D1/page " i
    printf "x" > file
    close(file)
    print "Exhibit: page " i
  }
}' >> drafts/D1/letter.md
"$PROGRAM" --check D1 > out
test "$(grep -c '^  - exhibit ' out)" = 20001
echo y | "$PROGRAM" --queue D1 > out
test "$(grep -c '^  - exhibit ' out)" = 40002
