#!/bin/sh
# Runs the built program with real commands as its editor.
set -eu
unset VISUAL
umask 022
mkdir drafts
export TMPDIR="$PWD/drafts"

# edit EXIT_CODE EDITOR [OPTION...]: edits machine.json, and leaves what was printed in the files
# out and err.
edit() {
  code=0 expected=$1 editor=$2
  shift 2
  EDITOR=$editor timeout 30 "$PROGRAM" base.json site.json -o machine.json "$@" > out 2> err ||
    code=$?
  [ "$code" = "$expected" ] || { echo "$editor: exit code $code, not $expected: $(cat err)"; exit 1; }
}

expect_overlay() {
  [ "$(tr -d ' \n' < machine.json)" = "$1" ] || { echo "expected $1: $(cat machine.json)"; exit 1; }
}

draft_path() { sed -n 's/.*Your draft is kept in //p' err; }

echo '{"db": {"host": "localhost", "port": 5432}, "debug": true}' > base.json
echo '{"db": {"host": "db.paris"}}' > site.json

# An edit is written for the team to read, and no temporary file is left.
echo '{"db": {"host": "db.paris", "port": 6432}, "tags": ["gpu"]}' > edited.json
edit 0 'cp edited.json'
printf '%s\n' '~ db.port: 5432 -> 6432' '- debug: true' '+ tags: ["gpu"]' | diff - out
written='{"db":{"port":6432},"debug":{"$remove":true},"tags":["gpu"]}'
expect_overlay "$written"
[ -z "$(ls -A drafts)" ]
ls -l machine.json | grep -q '^-rw-r--r--'

# An editor that's missing, that fails after a save, or that's killed leaves a draft.
edit 1 no-such-editor
grep -q 6432 "$(draft_path)"
for ending in 'exit 1' 'kill -9 $$'; do
  printf '%s\n' 'echo "{}" > "$1"' "$ending" > editor.sh
  edit 1 'sh editor.sh'
  [ "$(cat "$(draft_path)")" = '{}' ]
  grep -q 6432 "$(draft_path).start"
  ls -l "$(draft_path).start" | grep -q '^-rw-------'
done
expect_overlay "$written"

# Others can't read a draft, even from an editor that saves by renaming a new file over the old.
readable_by_others() { find drafts -mindepth 1 ! -perm /077 -prune -o -type f -print; }
printf '%s\n' 'echo "{}" > "$1.new"' 'mv "$1.new" "$1"' 'exit 1' > editor.sh
edit 1 'sh editor.sh'
[ "$(cat "$(draft_path)")" = '{}' ]
[ -z "$(readable_by_others)" ] || { echo "others can read $(readable_by_others)"; exit 1; }

# If a failed editor leaves anything else, even a hidden file or a folder, a line says where.
for left in 'touch .swap' 'mkdir backups' 'echo "{}" > "$1"; touch other.start'; do
  printf '%s\n' 'cd "$(dirname "$1")"' 'pwd' "$left" 'exit 1' > editor.sh
  edit 1 "sh editor.sh > folder"
  [ "$(sed '$d' err)" = "The editor left files in $(cat folder)" ] || { cat err; exit 1; }
  [ -n "$(ls -A "$(cat folder)")" ] && [ -f "$(draft_path)" ] || exit 1
done

# An editor that removes its file isn't taken to have deleted every key.
edit 1 rm
grep -q "the editor's file can't be used: $TMPDIR/" err
expect_overlay "$written"

# An edit that doesn't parse is kept privately, and can be mended and resumed.
echo '{"db": {"host": "db.paris", "port": 5432}, "debug": false,}' > edited.json
edit 1 'cp edited.json'
expect_overlay "$written"
draft=$(draft_path)
cmp edited.json "$draft"
ls -l "$draft" | grep -q '^-rw-------'
ls -l "$draft.start" | grep -q '^-rw-------'
chmod 600 machine.json
find drafts | sort > drafts.before
edit 0 'sed -i s/,}/}/' --resume "$draft"
expect_overlay '{"debug":false}'

# That draft is left as it was, and the run leaves none of its own.
cmp edited.json "$draft"
find drafts | sort | diff drafts.before -

# A private overlay stays private.
ls -l machine.json | grep -q '^-rw-------'

# A draft can be resumed from any folder, but neither it nor its start can be a pipe.
mkdir elsewhere
(TMPDIR="$PWD/elsewhere"; edit 0 'sed -i s/,}/}/' --resume "$draft")
mkfifo pipe d.json.start
edit 2 true --resume pipe
grep -q "pipe isn't a regular file" err
cp "$draft" d.json
edit 2 true --resume d.json
grep -q "d.json.start isn't a regular file" err

# With nowhere to put the editor's file, the editor isn't opened.
(TMPDIR="$PWD/missing"; edit 2 true)
grep -q "can't make a temporary folder: $PWD/missing" err

# A link doesn't get the base overwritten.
rm machine.json
ln -s base.json machine.json
edit 2 true
grep -q "can't be both" err

# A pipe is refused as the overlay, and isn't waited on.
rm machine.json
mkfifo machine.json
edit 2 true
grep -q "machine.json isn't a regular file" err

# It's refused as the base too, before the user has spent time on an edit.
rm machine.json base.json
mkfifo base.json
edit 2 true
grep -q "base.json isn't a regular file" err

"$PROGRAM" --help | grep -q -- '--overlay FILE'
"$PROGRAM" --help | grep -q -- "--dry-run  .*don't write it$"
