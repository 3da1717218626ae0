#!/bin/sh
# Runs the built program, $PROGRAM, with real editors. It starts in an empty folder.
set -eu
unset VISUAL

# Runs a command, saves what it prints in the files out and err, and checks its exit code.
expect_exit() {
  expected_code=$1
  shift
  code=0
  "$@" > out 2> err || code=$?
  if [ "$code" != "$expected_code" ]; then
    echo "$*: expected exit code $expected_code, but got $code: $(cat err)"
    exit 1
  fi
}

expect_text() {
  grep -qF -- "$2" "$1" || { echo "expected '$2' in $1, but got: $(cat "$1")"; exit 1; }
}

today=$(date +%Y-%m-%d)
cat > disputes.csv <<END
id,network,reason_code,opened,customer
CB/1,red,13.1,$today,Ann Lee
late,red,13.1,2020-01-01,
END
cat > rules.json <<'END'
{"networks": {"red": {"max_bytes": 20000000, "reasons": {
  "13.1": {"title": "Not received", "response_days": 30, "sections": ["Receipt", "Delivery"]}}}}}
END

# An untouched template is refused and kept.
expect_exit 1 env EDITOR=true "$PROGRAM" CB/1 < /dev/null
expect_text out '"## Delivery" is empty'
expect_text drafts/CB%2F1/letter.md 'Customer: Ann Lee'
test ! -e queue/CB%2F1.json

# An editor that empties the file and then fails doesn't take the draft with it.
cp drafts/CB%2F1/letter.md before
echo ': > "$1"; exit 1' > crash
expect_exit 1 env EDITOR='sh crash' "$PROGRAM" CB/1 < /dev/null
expect_text err 'the text from before this edit is in drafts/CB%2F1/letter.md.1'
cmp before drafts/CB%2F1/letter.md.1
mv drafts/CB%2F1/letter.md.1 drafts/CB%2F1/letter.md

# A draft that's put off stays open to the clerks who share the folder.
chmod 664 drafts/CB%2F1/letter.md
echo 'echo >> "$1"; exit 1' > put_off
expect_exit 1 env EDITOR='sh put_off' "$PROGRAM" CB/1 < /dev/null
ls -l drafts/CB%2F1/letter.md > out
expect_text out -rw-rw-r--

# Whatever an editor rescues beside the working copy is pointed out. These are the names that vim,
# nano, emacs and Kate use, and one that no editor does.
echo 'echo unsaved > "$(dirname "$1")/$(printf "$RESCUE" "$(basename "$1")")"; exit 1' > rescue
for name in .%s.swp .%s.swo %s.save %s.save.1 '#%s#' .%s.kate-swp %s.rescued; do
  expect_exit 1 env RESCUE="$name" EDITOR='sh rescue' "$PROGRAM" CB/1 < /dev/null
  rescued=$(grep -rl unsaved drafts)
  expect_exit 1 env EDITOR=true "$PROGRAM" CB/1 < /dev/null
  expect_text out "  - $rescued"
  rm -f "$rescued" drafts/CB%2F1/tmp-*.md
done

# The backups that editors leave after an ordinary save aren't, nor are the clerk's other files.
for name in tmp-1-draft.md~ .tmp-1-draft.md.un~ tmp-1-draft.md.bak .letter.md.swp receipt.pdf; do
  echo other > "drafts/CB%2F1/$name"
done

# This editor replaces the file, as many do.
cat > fill <<'END'
awk '{ print } /^## / { print "Attached." }' "$1" > filled && mv filled "$1"
END
expect_exit 0 env EDITOR='sh fill' "$PROGRAM" CB/1 < /dev/null
expect_text queue/CB%2F1.json '"sections_supplied":["Receipt","Delivery"]'

# The dispute stays answered once the sender has taken its letter.
mv queue/CB%2F1.json sent
cmp sent answered/CB%2F1.json
expect_exit 1 env EDITOR='sh fill' "$PROGRAM" CB/1 < /dev/null
expect_text err 'dispute CB/1 is already answered, in answered/CB%2F1.json'

# It stays answered behind a link, and isn't answered again while the link's drive is away.
mkdir share
mv answered share
ln -s share/answered answered
expect_exit 1 env EDITOR='sh fill' "$PROGRAM" CB/1 < /dev/null
expect_text err 'already answered'
mv share away
expect_exit 3 env EDITOR='sh fill' "$PROGRAM" CB/1 < /dev/null
expect_text err "answered is there but doesn't lead to a folder"

# Nor is a letter queued if the drive goes away during the edit.
mv away share
rm answered/CB%2F1.json
echo 'mv share away' > unmount
expect_exit 3 env EDITOR='sh unmount' "$PROGRAM" CB/1 < /dev/null
expect_text err "answered is there but doesn't lead to a folder"
test ! -e queue/CB%2F1.json
mv away share

expect_exit 1 env EDITOR='sh fill' "$PROGRAM" late < /dev/null
expect_text err 'the response deadline was 2020-01-31'

expect_exit 0 "$PROGRAM" --help
expect_text out usage
