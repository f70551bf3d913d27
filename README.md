# edit-tree

Opens a tree of settings in your editor, merged with its overlays, and writes the smallest overlay
that produces your edits. Build it with `stet build`, which writes tmp/main, and put that on your
PATH as `edit-tree`.

    edit-tree BASE [LOWER...] --overlay FILE [--dry-run]
    edit-tree BASE [LOWER...] --overlay FILE [--dry-run] --resume DRAFT [--no-edit] [--mine PATH]... [--theirs PATH]...

It applies each LOWER overlay to BASE in order, then FILE, and opens the result in `$VISUAL` or
`$EDITOR`. When you save and close it, it prints your changes and rewrites FILE, which needn't exist
yet. Here sed stands in for the editor:

    $ echo '{"db": {"host": "localhost", "port": 5432}, "debug": true}' > base.json
    $ echo '{"db": {"host": "db.paris"}}' > site.json
    $ VISUAL="sed -i -e s/5432/6432/ -e s/debug/trace/" edit-tree base.json site.json -o machine.json
    ~ db.port: 5432 -> 6432
    - debug: true
    + trace: true
    Wrote machine.json.
    $ cat machine.json
    {
      "db": {
        "port": 6432
      },
      "debug": {
        "$remove": true
      },
      "trace": true
    }

An entry of FILE that had no effect is dropped, unless your edit needs one at its path. The summary
names each, and a group comes before its keys. If one surprises you, check that you named every LOWER.

    Dropping 3 overlay entries that had no effect.
      db
      db.pool
      tls

If the editor fails, or your edit doesn't parse or can't be written, it says where it kept your
draft, which you can resume as shown below. Typing that you hadn't saved isn't in the draft, but an
editor that fails or is stopped may leave it in a file of its own, such as vim's swap file. Such files
are kept, and a line before that message says `The editor left files in FOLDER`.

The editor has to stay running until you've finished, as `code --wait` does. If it returns at once,
the tree is taken to be unchanged. If the command has a terminal, the editor's screen goes there, even
if you redirect the command's output, as in `--dry-run > preview.txt`.

It exits with 0 if the overlay was written or a dry run printed it, with 1 if the edit wasn't saved,
and with 2 for a wrong command line, a file that it can't use or no editor.

FILE keeps its permissions, but a change to them during the write may be undone.

While the editor is open, Ctrl-C is the editor's to handle. SIGTERM or SIGHUP stops the editor, and
once it has closed, those or Ctrl-C stop the command. It first keeps your draft and says where,
unless it has already succeeded, and then it ends by that signal. There are three limits:
- If the terminal has gone, you can't be told. Look for the newest `*draft*.json` in `$TMPDIR`, or
  else /tmp, and in the `edit-tree-*` folders there. That goes for `kill -9` and running out of
  memory too.
- The editor's file is removed just before the draft is saved, so a crash in that moment loses your
  edit.
- A start is saved just after its draft, once the editor has closed. So a crash between the two leaves
  a draft without a start, and so does one while the editor is open, if you've saved in it.

## Trying a change first
With `--dry-run`, the run goes as usual until FILE would be written. Then it prints the text that FILE
would get, straight after the summary, and adds a newline if that doesn't end with one. It works with
`--resume` and its options too.

    $ VISUAL="sed -i s/5432/6432/" edit-tree base.json site.json -o new.json --dry-run
    ~ db.port: 5432 -> 6432
    {
      "db": {
        "port": 6432
      }
    }
    Would write new.json.
    Use --resume to carry on. Your draft is kept in /tmp/edit-tree-draft-5f1c0a9e7b3d2468.json

The last two lines go to standard error. If you changed the text in the editor, it's kept as a draft,
so to write it for real, run the command with `--resume DRAFT --no-edit` in place of `--dry-run`. If
you were already resuming, name the new draft, and give any `--mine` and `--theirs` again.

Whatever stops a real run before its write stops a dry run too, and no overlay is printed. If the
overlay can't be printed, the exit code is 1. A dry run doesn't find out whether FILE could be written,
so FILE may be read-only, or in a folder that doesn't exist yet.

## Resuming a draft
Beside each draft is its start, DRAFT.start, which holds the tree that your edit began from. Run the
same command with `--resume DRAFT`, and the editor opens on the draft, even if it doesn't parse. With
`--no-edit`, the draft is taken as it is. Your changes are then carried onto today's tree, so whatever
others have changed since stays. At each key, it compares the start, mine (what you saved) and theirs
(today's). Being absent counts as a value, and a list is one value.

1. If mine equals the start, it takes theirs.
2. Otherwise, if theirs equals the start or mine, it takes mine.
3. Otherwise, if mine and theirs are both objects, it goes through their keys by these rules. A start
   that isn't an object counts as empty.
4. Anything else is a clash.

The summary compares the result with today's tree. But if there are clashes, it lists those instead,
writes nothing and exits with 1. Settle each one with `--mine PATH` or `--theirs PATH`, spelling PATH
exactly as it's listed, with any quotes, as in `--mine '"a.b"'`. If it begins with a dash, join it to
the option, as in `--mine=-x`, or it's refused as a forgotten PATH. A PATH that's no clash is ignored.

    $ edit-tree base.json -o machine.json --resume draft.json --no-edit
    ! db.port: was 5432, mine 6432, theirs 7000
    edit-tree: your changes clash with others made since your edit began. Settle each clash with ...
    $ edit-tree base.json -o machine.json --resume draft.json --no-edit --mine db.port
    ~ db.port: 7000 -> 6432
    Wrote machine.json.

DRAFT and its start are never changed or removed, so delete them when you've finished. If a resumed
run fails, what you saved is kept as a new draft with the same start, which you can resume in
turn. With `--no-edit`, the message names DRAFT instead.

A draft that has been resumed and written may be resumed again, by the same four rules. If somebody has
since put one of your settings back as it was in the start, doing so makes your change again.

A draft doesn't remember which files it was for. Name the same BASE, LOWERs and FILE when you resume it,
or your changes are carried onto another tree, with no warning.

A draft can't be resumed without its start, so move the two together. If a crash or a full disk has
left you without one, and you have the merged tree that the edit began from, save that as DRAFT.start.
Otherwise, run the command as usual and make your changes again.

## The files
The base and the overlays are JSON objects. An overlay's objects are merged key by key, and any other
value, such as a list or `null`, replaces what's below it. `{"$remove": true}` removes a key. If a
setting is itself named `$remove`, an overlay spells it `$$remove`, and `$$remove` takes a third `$`.
Nothing inside a list is special.

An overlay's group is created even if it only holds removals. So `{"cache": {"ttl": {"$remove": true}}}`
gives `"cache": {}` if the base has no `cache`, or has one that isn't an object.

In the editor, you remove a key by deleting it. If you give a key the value `{"$remove": true}` there,
outside any list, your edit is refused as a typo would be, and the message names the first such path.
A setting that already has that value is left alone. If you really want to add one, write it by hand in
the overlay, as `"key": {"$$remove": true}`.

## What's proved
These rules are proved for every input, within the limits under "Where the proofs stop".

Working out the overlay:
- Applying it to the base gives exactly the edited tree.
- It's the smallest that does so: any other has all of its entries. It never sets a key to the value
  that the base gives it, and never removes a key that the base lacks.
- It's empty if the edited tree is the same as the base, and only then.

Carrying a draft's changes onto today's tree:
- The result follows the four rules, and there's no result just when a clash is left unsettled.
- Whatever others have added, changed or deleted since the start is in the result, unless it's part of
  a clash that you named with `--mine`. The same goes for your changes and `--theirs`.
- If today's tree is the same as the start, there's no clash, and the result is your tree.

Opening the editor:
- It's given BASE, merged with each LOWER in order and then with FILE. With `--resume` it's given
  DRAFT's text, and with `--no-edit` it isn't opened.
- Before a file that you named is first read, the command checks that it's a regular file or missing,
  and so no pipe. It also checks that neither DRAFT nor its start is FILE.

Writing FILE:
- It's written only if the editor succeeded or you gave `--no-edit`, your text parsed, and every clash
  is settled.
- What's written is the smallest overlay that turns the base, which is BASE merged with each LOWER, into
  the tree that you saved. With `--resume`, that tree is first carried onto today's. This holds for an
  old file whose layout is kept too.
- It gives no key the value `{"$remove": true}`, outside a list, unless that key already had it. It's
  only tested that the refusal names the first such path, and comes after any clashes.
- The files are read again after the summary. Nothing is written if the base's settings or FILE's bytes
  have changed since they were first read.
- The only other files written are the editor's, in a new folder that only you can open, and this run's
  drafts and starts, under random names in the temporary folder.
- A run succeeds only if it wrote the overlay, or printed it in a dry run.

A dry run:
- It never writes FILE.
- It gets as far as printing the overlay only if your edit and the files pass the checks for writing it.
- It works out the overlay's text just as a real run does, and prints it unchanged, apart from adding a
  newline if there's none at the end.

Keeping your edit:
- Once the editor has succeeded, the command tries to save your text as a draft before it parses it. If
  the editor fails, the draft is what you last saved in it, or else the text that it was given.
- That draft is removed only once FILE has been written, or once a dry run has printed the overlay and
  you changed nothing in the editor.
- Otherwise, a message ends with the draft's path. If the draft couldn't be saved, your text is printed
  instead.
- The command tries to save a start beside each draft. With `--resume`, it's a copy of the old start.
  Otherwise it's the merged files, but that it holds them as they were before your edit is only tested.
- With `--no-edit`, no draft is made or removed, and the message about a refused edit ends with DRAFT.

### Checked on every run
Turning an overlay into text isn't proved. So before it writes or prints one, the command reads that
text back, and checks that it's the derived overlay and that applying it gives your edit. If not, it
keeps your draft and writes nothing. The rules about what's written or printed rest on this check.

### Where the proofs stop
- Reading and writing JSON is only tested. So it isn't proved that a list keeps its order or a number
  its digits, or that the text in the editor or in a start shows the tree faithfully.
- It's only tested that each clash has a PATH of its own, so that naming one settles no other.
- They don't cover what the summary or the list of clashes says, or rule out other output beside the
  overlay that a dry run prints.
- They don't say that a good edit is accepted, or that a run doesn't crash. A run that crashes or is
  killed may leave no message and no start.
- They begin once the command line has been read.
- "Your text" is what's read back from the editor's file, with U+FFFD for each byte that isn't UTF-8.
  If that file can't be read, the message names it, and no draft is made.
- They trust Stet's library to run the editor, replace FILE and print. It compares FILE once more just
  before replacing it, so only a change that another program makes in that instant can be lost. A change
  to the base after its second reading isn't noticed.

## What's only tested
- That a good edit is accepted, with the right summary. Generated bases, lower overlays, old overlays
  and edits go through the whole command, which has to show, print and write what a separate model
  does.
- The same for generated drafts, changes by others and choices. That covers how clashes are spelled,
  ordered and named, and that a draft whose files haven't changed gives the very bytes that saving would.
- That every entry that leaves FILE for having no effect is named, and no other.
- That a dry run and a real run agree from end to end. Each of those generated cases is run both ways,
  and their output, exit codes and overlays are compared.
- That a start is named DRAFT.start, and that a run that writes the overlay leaves no draft or start of
  its own.
- That `--dry-run`, as an argument by itself before any `--`, never gives a real run, and that no option
  takes the next option as its value.
- The refusal of `--resume` or `--dry-run` twice, of the options for resuming without `--resume`, and of
  one PATH for both sides.
- Reading and writing JSON and removal markers, including that spacing, escapes and the order of keys
  make no difference.
- That FILE is refused if it's BASE or a LOWER under another name, or if it's given twice.
- That the editor gets the terminal and Ctrl-C, even if the command's output is redirected, and that a
  signal leaves you a draft and a message.
- That the files that a failed editor leaves are kept, and their folder is named.
- That a draft and its start outlast `kill -9`, and that others can't read them.
- That messages reach the screen, and the exit codes.
- That of two edits at once only one is written, and that a crash or a failing disk leaves the old
  overlay or the new one.
