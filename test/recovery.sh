#!/bin/sh
# Interrupts a real vim in a long letter, and recovers the letter as the next run advises.
set -eu
unset VISUAL
command -v vim > /dev/null || { echo "vim isn't installed" > "$SKIP_FILE"; exit 0; }

printf 'id,network,reason_code,opened\nD1,red,1,%s\n' "$(date +%Y-%m-%d)" > disputes.csv
cat > rules.json <<'END'
{"networks": {"red": {"max_bytes": 10000, "reasons": {
  "1": {"title": "Not received", "response_days": 30, "sections": ["Messages"]}}}}}
END

# vim only copies the part of a long file that was changed to its swap file.
{ echo '## Messages'; seq -f 'Message %g in a long thread with the customer.' 153; } > saved
awk '{ print } NR == 1 { print "NEW" }' saved > whole
mkdir -p drafts/D1
cp saved drafts/D1/letter.md

printf 'oNEW\033:call system("kill -HUP " . getpid())\n' > keys
EDITOR='vim -u NONE -i NONE -N --not-a-term -s keys' "$PROGRAM" D1 < /dev/null > out 2>&1 || true

echo n | "$PROGRAM" --queue D1 > advice 2> err || true
grep -qF 'vim -r' advice
vim -u NONE -i NONE -N --not-a-term -r drafts/D1/.tmp-*.swp -c wq < /dev/null > out 2>&1
mv drafts/D1/tmp-*.md drafts/D1/letter.md
diff whole drafts/D1/letter.md
