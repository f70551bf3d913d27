# edit-tree

Opens a tree of settings in your editor, merged with its overlays, and writes the smallest overlay
that produces your edits. Build it with `stet build`, which writes tmp/main, and put that on your
PATH as `edit-tree`.

    edit-tree BASE [LOWER...] --overlay FILE [--dry-run]
    edit-tree BASE [LOWER...] --overlay FILE [--dry-run] --resume DRAFT [--no-edit] [--mine PATH]... [--theirs PATH]...

It applies each LOWER overlay to BASE in order, then FILE, and opens the result in `$VISUAL` or
`$EDITOR`. When you save and close it, it prints your changes and rewrites FILE, which needn't exist
yet. Here sed stands in for the editor:

    $ echo '{"db": {"host": "localhost", "port": 5432}, "debug": true}' > base.json
    $ echo '{"db": {"host": "db.paris"}}' > site.json
    $ VISUAL="sed -i -e s/5432/6432/ -e s/debug/trace/" edit-tree base.json site.json -o machine.json
    ~ db.port: 5432 -> 6432
    - debug: true
    + trace: true
    Wrote machine.json.
    $ cat machine.json
    {
      "db": {
        "port": 6432
      },
      "debug": {
        "$remove": true
      },
      "trace": true
    }

If the editor fails, or your edit doesn't parse or can't be written, it says where it kept your
draft, which you can resume as shown below.

The editor has to stay running until you've finished, as `code --wait` does. If it returns at once,
the tree is taken to be unchanged.

It exits with 0 if the overlay was written or a dry run printed it, with 1 if the edit wasn't saved,
and with 2 for a wrong command line, a file that it can't use or no editor.

While the editor is open, Ctrl-C is the editor's to handle. SIGTERM or SIGHUP stops the editor, and
once it has closed, those or Ctrl-C stop the command. It first keeps your draft and says where,
unless it has already succeeded, and then it ends by that signal. There are three limits:
- If the terminal has gone, you can't be told. Look for the newest `*draft*.json` in `$TMPDIR`, or
  else /tmp, and in the `edit-tree-*` folders there. That goes for `kill -9` and running out of
  memory too.
- The editor's file is removed just before the draft is saved, so a crash in that moment loses your
  edit.
- A start is saved just after its draft, once the editor has closed. So a crash between the two leaves
  a draft without a start, and so does one while the editor is open, if you've saved in it.

## Trying a change first
With `--dry-run`, the run goes as usual until FILE would be written. Then it prints the text that FILE
would get, straight after the summary, and adds a newline if that doesn't end with one. It works with
`--resume` and its options too.

    $ VISUAL="sed -i s/5432/6432/" edit-tree base.json site.json -o new.json --dry-run
    ~ db.port: 5432 -> 6432
    {
      "db": {
        "port": 6432
      }
    }
    Would write new.json.
    Use --resume to carry on. Your draft is kept in /tmp/edit-tree-draft-5f1c0a9e7b3d2468.json

The last two lines go to standard error. If you changed the text in the editor, it's kept as a draft,
so to write it for real, run the command with `--resume DRAFT --no-edit` in place of `--dry-run`. If
you were already resuming, name the new draft, and give any `--mine` and `--theirs` again.

Whatever stops a real run before its write stops a dry run too, and no overlay is printed. If the
overlay can't be printed, the exit code is 1. A dry run doesn't find out whether FILE could be written,
so FILE may be read-only, or in a folder that doesn't exist yet.

## Resuming a draft
Beside each draft is its start, DRAFT.start, which holds the tree that your edit began from. Run the
same command with `--resume DRAFT`, and the editor opens on the draft, even if it doesn't parse. With
`--no-edit`, the draft is taken as it is. Your changes are then carried onto today's tree, so whatever
others have changed since stays. At each key, it compares the start, mine (what you saved) and theirs
(today's). Being absent counts as a value, and a list is one value.

1. If mine equals the start, it takes theirs.
2. Otherwise, if theirs equals the start or mine, it takes mine.
3. Otherwise, if mine and theirs are both objects, it goes through their keys by these rules. A start
   that isn't an object counts as empty.
4. Anything else is a clash.

The summary compares the result with today's tree. But if there are clashes, it lists those instead,
writes nothing and exits with 1. Settle each one with `--mine PATH` or `--theirs PATH`, spelling PATH
exactly as it's listed, with any quotes, as in `--mine '"a.b"'`. A PATH that's no clash is ignored.

    $ edit-tree base.json -o machine.json --resume draft.json --no-edit
    ! db.port: was 5432, mine 6432, theirs 7000
    edit-tree: your changes clash with others made since your edit began. Settle each clash with ...
    $ edit-tree base.json -o machine.json --resume draft.json --no-edit --mine db.port
    ~ db.port: 7000 -> 6432
    Wrote machine.json.

DRAFT and its start are never changed or removed, so delete them when you've finished. If a resumed
run fails, what you saved is kept as a new draft with the same start, which you can resume in
turn. With `--no-edit`, the message names DRAFT instead.

A draft that has been resumed and written may be resumed again, by the same four rules. If somebody has
since put one of your settings back as it was in the start, doing so makes your change again.

A draft can't be resumed without its start, so move the two together. If a crash or a full disk has
left you without one, and you have the merged tree that the edit began from, save that as DRAFT.start.
Otherwise, run the command as usual and make your changes again.

## The files
The base and the overlays are JSON objects. An overlay's objects are merged key by key, and any other
value, such as a list or `null`, replaces what's below it. `{"$remove": true}` removes a key. If a
setting is itself named `$remove`, an overlay spells it `$$remove`, and `$$remove` takes a third `$`.
Nothing inside a list is special.

## What's proved
For any base tree and any edited tree, once they've been parsed:
- Applying the derived overlay to the base gives exactly the edited tree.
- The overlay never sets a key to the value that the base gives it, and never removes a key that the
  base lacks. Any other overlay that gives the same tree has all of its entries.
- The overlay is empty if the two trees are the same, and only then.

For any start, mine and theirs, once they've been parsed:
- Carrying your changes gives what the four rules do, and stops just when a clash is left unsettled.
- Whatever others have added, changed or deleted since the start is in the result, unless it's part of
  a clash that you named with `--mine`. The same goes for your changes and `--theirs`.
- If theirs equals the start, there's no clash, and the result is your tree.

For any run of the command:
- The editor is given BASE, merged with each LOWER in order and then with FILE. With `--resume` it's
  given DRAFT's text, and with `--no-edit` it isn't opened.
- An overlay is written only if the editor succeeded, or with `--no-edit`, and only if the text that
  you saved parsed. The edited tree is that text's. With `--resume`, it's that tree carried from the
  draft's start onto the merged files, with every clash settled as the command line says.
- The very bytes that are written read back as an overlay with the first three properties above, for
  the edited tree and for BASE merged with each LOWER. That goes for an old file whose layout is kept
  too.
- It's written only to FILE. The files were read again after the summary was printed, and had the
  same merged base and the same bytes in FILE as before the edit. The write is on condition that FILE
  still has them.
- Each file is seen to be a regular file, or missing, before it's first read. DRAFT and its start are
  also seen not to be FILE.
- The only other files written are the editor's, in a new folder that only you can open, drafts under
  random names in the temporary folder, and the starts of this run's drafts.
- Once the editor has succeeded and its file has been read, the command tries to save that text as a
  draft before it parses it. A draft is only removed after the overlay has been written, or after a dry
  run has printed it and you changed nothing in the editor.
- If that text doesn't become an overlay, the message that's reported ends with the draft's path, except
  in such a dry run. Only if the draft couldn't be saved is it passed to the code that prints errors
  instead.
- If the editor fails, the same goes for what it saved, or else for the text that it was given.
- For each such draft that was saved, it tries to save a start. That's the text of the merged files,
  or with `--resume` the text of the old start.
- With `--no-edit`, no draft is made or removed, and the message about a refused edit ends with DRAFT.
- It counts as a success only if the overlay was written, or if a dry run printed it.

For any dry run:
- It never makes the call that writes FILE.
- An overlay is printed only on the conditions above for writing one: the edit parsed, every clash is
  settled, the text reads back as the smallest overlay, and the files were the same after the summary.
- That text comes from the same function of the files and the edited tree as a real run's does. It's
  printed as it is, with a newline added only if it doesn't end with one.

### Checked on every run
Turning an overlay into text isn't proved. So before it writes or prints one, the command reads that
text back, and checks that it's the derived overlay and that applying it gives your edit. If not, it
keeps your draft and writes nothing. The proofs about the written and printed bytes rest on this check.

### Where the proofs stop
- They take a file to mean what the parser says, and don't say that the text in the editor, or in a
  start, is a faithful print of the tree.
- They take a key's path, and a start's file name, to be as the code spells them.
- "The text that you saved" is what the library reads back, with U+FFFD for each byte that isn't
  UTF-8. If it can't read the editor's file, the message names that file, and no draft is made.
- They don't say that a good edit is accepted, or that a run doesn't crash. Those about messages, starts
  and success are about runs that get to their end.
- They end at the calls to Stet's library, which reads the command line, runs the editor, replaces
  the file and prints. It compares FILE just before replacing it, so a change that another program
  makes in that instant can be lost. A change to the base after its second reading isn't noticed.

## What's only tested
- That a good edit is accepted, with the right summary. Generated bases, lower overlays, old overlays
  and edits go through the whole command, which has to show, print and write what a separate model
  does.
- The same for generated drafts, changes by others and choices. That covers how clashes are spelled,
  ordered and named, and that a draft whose files haven't changed gives the very bytes that saving would.
- That a dry run and a real run agree from end to end. Each of those generated cases is run both ways,
  and their output, exit codes and overlays are compared.
- That a start is named DRAFT.start, and that a run that writes the overlay leaves no draft or start of
  its own.
- The refusal of `--resume` or `--dry-run` twice, of the options for resuming without `--resume`, and of
  one PATH for both sides.
- Reading and writing JSON and removal markers, including that two spellings of a value are equal.
- That FILE is refused if it's BASE or a LOWER under another name, or if it's given twice.
- That the editor gets the terminal and Ctrl-C, and that a signal leaves you a draft and a message.
- That a draft and its start outlast `kill -9`, and that others can't read them.
- That messages reach the screen, and the exit codes.
- That of two edits at once only one is written, and that a crash or a failing disk leaves the old
  overlay or the new one.
