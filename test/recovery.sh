#!/bin/sh
# Interrupts a real vim in a long letter, and recovers the letter as the next run advises.
set -eu
unset VISUAL
command -v vim > /dev/null || { echo "vim isn't installed" > "$SKIP_FILE"; exit 0; }

# This vim has no settings and needs no terminal. It updates its swap file at every key.
mkdir bin
cat > bin/vim <<END
#!/bin/sh
exec '$(command -v vim)' -u NONE -i NONE -N --not-a-term --cmd 'set updatecount=1' "\$@"
END
chmod +x bin/vim
PATH=$PWD/bin:$PATH

# vim takes the % in this dispute's folder for a file's name, unless it's escaped.
folder=drafts/CB%2F1
draft=$folder/letter.md
echo id,network,reason_code,opened,items > disputes.csv
echo "CB/1,red,1,$(date +%Y-%m-%d),$(seq -s ' ' 2000)" >> disputes.csv
cat > rules.json <<'END'
{"networks": {"red": {"max_bytes": 10000, "reasons": {
  "1": {"title": "Not received", "response_days": 30, "sections": ["Messages", "Receipt"]}}}}}
END

# vim only copies the part of a long file that was changed to its swap file. This letter is
# unfinished, so it's never queued.
{ echo '## Messages'; seq -f 'Message %g in a long thread with the customer.' 153; } > long

start_from() {
  rm -rf drafts
  mkdir -p $folder
  cp "$1" $draft
}

# Types the keys in $1, adds the line NEW, and sends vim the signal $2. $3 is the editor's command.
interrupt() {
  printf '%bggoNEW\033:call system("kill -%s " . getpid())\n' "$1" "$2" > keys
  EDITOR=${3:-vim -s keys} "$PROGRAM" CB/1 < /dev/null > out 2>&1 || true
}

# Runs the commands that are printed. They have to give the text of $1 with that line.
expect_recovery_of() {
  echo n | "$PROGRAM" --queue CB/1 > advice 2> err || true
  grep '^    ' advice > steps
  sh -e steps < /dev/null > out 2>&1
  awk '{ print } NR == 1 { print "NEW" }' "$1" | diff - $draft
  echo n | "$PROGRAM" --queue CB/1 > advice 2> err || true
  test -z "$(grep 'interrupted run' advice)"
}

echo 'vim -s keys "$1"; true' > wrapper
for signal in HUP KILL; do
  for editor in 'vim -s keys' 'sh wrapper'; do
    start_from long
    interrupt '' $signal "$editor"
    expect_recovery_of long
    cmp long $draft.1
  done
done

# After a save and a reload, the swap file relies on the saved text.
start_from long
interrupt 'ggoSAVED\033:w\n:e\n' HUP
awk '{ print } NR == 1 { print "SAVED" }' long > saved
expect_recovery_of saved

# The draft can change before the swap file is recovered, and that version is kept too.
start_from long
interrupt '' HUP
echo 'Written later' | tee later > $draft
expect_recovery_of long
cmp later $draft.1

# A first edit has no draft, and starts from a template, which is long here.
rm -rf drafts
EDITOR=true "$PROGRAM" CB/1 < /dev/null > out 2>&1 || true
mv $draft template
interrupt '' HUP
expect_recovery_of template

# Earlier versions of the program left no working copy.
start_from long
interrupt '' HUP
rm $folder/tmp-*.md
expect_recovery_of long
