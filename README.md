# edit-tree

A team keeps its settings as a tree of nested keys in a base file, with an overlay for each site and
another for each machine. An overlay holds only what differs from the files below it. Editing one by
hand goes wrong easily, because you have to know what those files already say. You can repeat a value
that's already there, so that the machine stops following the base. Or you can delete a line to remove
a setting, and get the base's value back instead.

With edit-tree, you edit the settings as the machine sees them. It merges the files, opens the result
in your editor, and writes the smallest overlay that gives exactly what you saved.

## Editing an overlay
Build the program with `stet build`, which writes tmp/main, and put that on your PATH as `edit-tree`.

    edit-tree BASE [LOWER...] --overlay FILE [--dry-run]
        [--resume DRAFT [--no-edit] [--mine PATH]... [--theirs PATH]...]

It applies each LOWER overlay to BASE in order, then FILE, and opens the result in `$VISUAL` or
`$EDITOR`. When you save and close it, it prints your changes and rewrites FILE, which needn't exist
yet. You can write `-o` for `--overlay`.

Try the examples on this page in order, in an empty folder. In them, sed stands in for the editor.

    $ echo '{"db": {"host": "localhost", "port": 5432}, "debug": true}' > base.json
    $ echo '{"db": {"host": "db.paris"}}' > site.json
    $ VISUAL="sed -i -e s/5432/6432/ -e s/debug/trace/" edit-tree base.json site.json -o machine.json
    ~ db.port: 5432 -> 6432
    - debug: true
    + trace: true
    Wrote machine.json.
    $ cat machine.json
    {
      "db": {
        "port": 6432
      },
      "debug": {
        "$remove": true
      },
      "trace": true
    }

An entry of FILE that had no effect is dropped, unless your edit needs one at its path. The summary
names each, and a group comes before its keys. If one surprises you, check that you named every LOWER.

    Dropping 2 overlay entries that had no effect.
      db
      db.pool

Your editor has to stay running until you've finished, as `code --wait` does. If it returns at once,
the tree is taken to be unchanged.

The command exits with 0 if it wrote the overlay or a dry run printed it, and with 1 if your edit wasn't
saved. It exits with 2 for a wrong command line, a file that it can't use or no editor. You can give
`--overlay`, `--resume` and `--dry-run` only once each.

## The files
The base and the overlays are JSON objects. An overlay's objects are merged key by key, and any other
value, such as a list or `null`, replaces what's below it. The order of a list's items counts, and the
order of keys doesn't. `{"$remove": true}` removes a key. If a setting is itself named `$remove`, an
overlay spells it `$$remove`, and `$$remove` takes a third `$`. Nothing inside a list is special.

An overlay's group is created even if it only holds removals. So `{"cache": {"ttl": {"$remove": true}}}`
gives `"cache": {}` if the base has no `cache`, or has one that isn't an object.

In the editor, you remove a key by deleting it. If you give a key the value `{"$remove": true}` there,
outside any list, your edit is refused as a typo would be, and the message names the first such path.
A setting that already has that value is left alone. If you really want to add one, write it by hand in
the overlay, as `"key": {"$$remove": true}`.

Every file has to be a regular file, and not a pipe. FILE can't also be BASE, a LOWER, or a draft or
start that you resume. It keeps its permissions, but a change to them during the write may be undone.

## Trying a change first
With `--dry-run`, the run goes as usual until FILE would be written. Then it prints the text that FILE
would get, straight after the summary, and adds a newline if that doesn't end with one. If you changed
anything in the editor, your text is kept as a *draft*. Drafts go in `$TMPDIR`, or else /tmp, where only
you can read them. Their names are random, so yours won't be the one that's shown here.

    $ mkdir drafts
    $ TMPDIR=drafts VISUAL="sed -i s/6432/7000/" edit-tree base.json site.json -o machine.json --dry-run
    ~ db.port: 6432 -> 7000
    {
      "db": {
        "port": 7000
      },
      "debug": {
        "$remove": true
      },
      "trace": true
    }
    Would write machine.json.
    Use --resume to carry on. Your draft is kept in drafts/edit-tree-draft-5f1c0a9e7b3d2468.json

The last two lines go to standard error, so `--dry-run > preview.txt` saves just the preview. If the
command has a terminal, the editor's screen still goes there, wherever you send the output.

To write the overlay for real, run the command with `--resume DRAFT --no-edit` in place of `--dry-run`.
If you were already resuming, name the new draft, and give any `--mine` and `--theirs` again.

Whatever stops a real run before its write stops a dry run too, and no overlay is printed. If the
overlay can't be printed, the exit code is 1. A dry run doesn't find out whether FILE could be written,
so FILE may be read-only, or in a folder that doesn't exist yet.

## Resuming a draft
You also get a draft if the editor fails, if your edit is refused or can't be written, or if somebody
changes the files while you're editing. The message says where it is. Run the same command with
`--resume DRAFT`, and the editor opens on the draft, even if it doesn't parse. With `--no-edit`, the
draft is taken as it is.

Beside each draft is its *start*, DRAFT.start, which holds the tree that your edit began from. With it,
the command carries your changes onto today's tree, so whatever others have changed since stays. At each
key, it compares the start, mine (what you saved) and theirs (today's). Being absent counts as a value,
and a list is one value.

1. If mine equals the start, it takes theirs.
2. Otherwise, if theirs equals the start or mine, it takes mine.
3. Otherwise, if mine and theirs are both objects, it goes through their keys by these rules. A start
   that isn't an object counts as empty.
4. Anything else is a clash.

If there are clashes, it lists those in place of the summary, writes nothing and exits with 1. Here a
colleague changes the port before you resume the draft from the dry run above:

    $ VISUAL="sed -i s/6432/8000/" edit-tree base.json site.json -o machine.json
    ~ db.port: 6432 -> 8000
    Wrote machine.json.
    $ edit-tree base.json site.json -o machine.json --resume drafts/*.json --no-edit
    ! db.port: was 6432, mine 7000, theirs 8000
    edit-tree: your changes clash with others made since your edit began. Settle each clash with ...
    $ edit-tree base.json site.json -o machine.json --resume drafts/*.json --no-edit --mine db.port
    ~ db.port: 8000 -> 7000
    Wrote machine.json.

Settle each clash with `--mine PATH` or `--theirs PATH`, but not both. Spell PATH exactly as it's
listed, with any quotes, as in `--mine '"a.b"'`. If it begins with a dash, join it to the option, as in
`--mine=-x`, or it's refused as a forgotten PATH. A PATH that's no clash is ignored.

DRAFT and its start are never changed or removed, so delete them when you've finished. If a resumed run
fails, what you saved is kept as a new draft with the same start, which you can resume in turn. With
`--no-edit`, the message names DRAFT instead. No draft remembers your `--mine` and `--theirs`.

Resuming has these limits:
- A draft doesn't remember which files it was for. Name the same BASE, LOWERs and FILE when you resume
  it, or your changes are carried onto another tree, with no warning.
- A draft that has been resumed and written may be resumed again, by the same four rules. If somebody
  has since put one of your settings back as it was in the start, doing so makes your change again.
- Taking a change back in such a draft doesn't undo it. Say that the draft changed `a` from 1 to 2. If
  you resume it again and type 1, mine equals the start, so `a` stays 2. To undo it, begin a new edit.
- A draft can't be resumed without its start, so move the two together. If a crash or a full disk has
  left you without one, and you have the merged tree that the edit began from, save that as DRAFT.start.
  Otherwise, run the command as usual and make your changes again.

## Signals and crashes
While the editor is open, Ctrl-C is the editor's to handle, and SIGTERM or SIGHUP stops the editor. Once
it has closed, any of the three stops the command. The command first keeps your draft and says where,
unless it has already succeeded, and then it ends by that signal.

Typing that you hadn't saved isn't in the draft, but an editor that fails or is stopped may leave it in
a file of its own, such as vim's swap file. Such files are kept, and a line before the message about the
draft says `The editor left files in FOLDER`.

There are limits to how well your edit is kept:
- If the terminal has gone, you can't be told where it is. Look for the newest `*draft*.json` in
  `$TMPDIR`, or else /tmp, and in the `edit-tree-*` folders there. That goes for `kill -9` and running
  out of memory too.
- The editor's file is removed just before the draft is saved, so a crash in that moment loses your
  edit.
- A crash while the draft is being saved may leave your edit only in a hidden file in `$TMPDIR` or
  /tmp. It's named `.edit-tree-draft-*.saving~`, which `*draft*.json` doesn't match.
- A start is saved just after its draft, once the editor has closed. So a crash between the two leaves
  a draft without a start, and so does one while the editor is open, if you've saved in it.

## What's proved
These rules are proved for every input, from the moment that the command line has been read. Here "the
base" is BASE merged with each LOWER.

- **The editor gets the right text.** That's the base merged with FILE, or with `--resume` it's the
  draft. With `--no-edit`, the editor isn't opened. No file that you name is read before the command has
  checked that it's a regular file or missing, and a draft or a start is checked not to be FILE.
- **The overlay is exact and the smallest.** Applying it to the base gives the tree that you saved,
  which with `--resume` is first carried onto today's. Any other overlay that does so has all of its
  entries. It never repeats the base's value or removes a key that the base lacks, and it's empty just
  when your tree equals the base. It never newly gives a key the value `{"$remove": true}`, outside a
  list.
- **Resuming follows the four rules, and loses nobody's change,** except at a clash that you settled
  for the other side. If today's tree equals the start, there's no clash, and the result is your tree.
- **FILE is only written when that's safe.** The editor has succeeded or you gave `--no-edit`, your text
  has parsed, and every clash is settled. The files have been read again after the summary, and neither
  the base's settings nor FILE's bytes had changed. The only other files written are the editor's, in a
  new private folder, and this run's drafts and starts.
- **A dry run never writes FILE.** It only prints an overlay that passes the same checks, and it works
  out that text just as a real run does. A run only succeeds by writing or printing the overlay.
- **Your edit is kept.** The command tries to save your text as a draft before it parses it, and tries
  to save a start beside it. If the editor fails, the draft is what you last saved, or else what it was
  given. A draft is only removed once FILE has been written, or once a dry run has printed the overlay
  and you changed nothing. Otherwise a message ends with its path, or your text is printed if it
  couldn't be saved. With `--no-edit`, no draft is made or removed, and a refusal names DRAFT.

Turning an overlay into text isn't proved, but is checked on every run. The command reads that text
back, and only writes or prints it if it's the derived overlay and gives your edit. The rules above rest
on that check.

The proofs don't say that a run won't crash. They trust Stet's library to run the editor, print and
replace FILE. It compares FILE once more just before replacing it, so only a change made in that instant
can be lost, but a change to the base after its second reading isn't noticed. "Your text" is what's read
back from the editor's file, so if that can't be read, the message names it and there's no draft.

## What's only tested
- Reading and writing JSON and removal markers is only tested. That includes that a list keeps its
  order and a number its digits, and that the editor's text and a fresh start show the tree faithfully.
- It's only tested that a good edit is accepted, and that the summary, the dropped entries, the clashes
  and the path of a typed marker are shown rightly. So is that each clash has a PATH of its own.
  Generated files, edits and drafts go through the whole command, which has to agree with a separate
  model.
- Each of those cases is run as a dry run too, to test that it prints just what the real run prints and
  writes. Other cases test that an undisturbed draft gives the very bytes that saving would have.
- The rules of the command line are only tested, including that `--dry-run` is never taken for another
  option's value. So are the exit codes, that messages reach the screen, and that FILE can't be BASE or
  a LOWER.
- Tests show that the editor gets the terminal and Ctrl-C, that its leftover files are mentioned, and
  that a signal leaves a draft. They show that a draft and its start are private and outlast `kill -9`,
  and that a run that writes the overlay leaves none of its own.
- Tests also show that of two edits at once only one is written, and that a crash or a failing disk
  leaves the old overlay or the new one.

## Finding your way in the code
src/tree has the JSON trees, and src/overlay applies, derives and carries changes to them. src/command
has the run itself, which begins in command.stet. The tests of the whole command are in src/scenes, with
a file for each subject, and the scripts in test/ try the built program. NOTES.md has the rules that
must always hold.
