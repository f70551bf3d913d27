# edit-tree

Opens a tree of settings in your editor, merged with its overlays, and writes the smallest overlay
that produces your edits. Build it with `stet build`, which writes tmp/main, and put that on your
PATH as `edit-tree`.

    edit-tree BASE [LOWER...] --overlay FILE

It applies each LOWER overlay to BASE in order, then FILE, and opens the result in `$VISUAL` or
`$EDITOR`. When you save and close it, it prints your changes and rewrites FILE, which needn't exist
yet. Here sed stands in for the editor:

    $ echo '{"db": {"host": "localhost", "port": 5432}, "debug": true}' > base.json
    $ echo '{"db": {"host": "db.paris"}}' > site.json
    $ VISUAL="sed -i -e s/5432/6432/ -e s/debug/trace/" edit-tree base.json site.json -o machine.json
    ~ db.port: 5432 -> 6432
    - debug: true
    + trace: true
    Wrote machine.json.
    $ cat machine.json
    {
      "db": {
        "port": 6432
      },
      "debug": {
        "$remove": true
      },
      "trace": true
    }

If the editor fails, or your edit doesn't parse or can't be written, it says where it kept your
draft. Mend the draft, and run the same command with `VISUAL="cp DRAFT"` to use it. But a draft is
the whole tree, so **if somebody has changed the files since, using it undoes their changes.** In that
case, run the command as usual and make your changes again.

The editor has to stay running until you've finished, as `code --wait` does. If it returns at once,
the tree is taken to be unchanged.

It exits with 0 if the overlay was written, with 1 if the edit wasn't saved, and with 2 for a wrong
command line, a file that it can't use or no editor.

While the editor is open, Ctrl-C is the editor's to handle. SIGTERM or SIGHUP stops the editor, and
once it has closed, those or Ctrl-C stop the command. It first keeps your draft and says where,
unless it has already written the overlay, and then it ends by that signal. There are two limits:
- If the terminal has gone, you can't be told. Look for the newest `*draft*.json` in `$TMPDIR`, or
  else /tmp, and in the `edit-tree-*` folders there. That goes for `kill -9` and running out of
  memory too.
- The editor's file is removed just before the draft is saved, so a crash in that moment loses your
  edit.

## The files
The base and the overlays are JSON objects. An overlay's objects are merged key by key, and any other
value, such as a list or `null`, replaces what's below it. `{"$remove": true}` removes a key. If a
setting is itself named `$remove`, an overlay spells it `$$remove`, and `$$remove` takes a third `$`.
Nothing inside a list is special.

## What's proved
For any base tree and any edited tree, once they've been parsed:
- Applying the derived overlay to the base gives exactly the edited tree.
- The overlay never sets a key to the value that the base gives it, and never removes a key that the
  base lacks. Any other overlay that gives the same tree has all of its entries.
- The overlay is empty if the two trees are the same, and only then.

For any run of the command:
- The editor is given BASE, merged with each LOWER in order and then with FILE.
- An overlay is written only if the editor succeeded and the text that you saved parsed. The very
  bytes that are written read back as an overlay with the three properties above, for that text and
  for BASE merged with each LOWER. That goes for an old file whose layout is kept too.
- It's written only to FILE. The files were read again after the summary was printed, and had the
  same merged base and the same bytes in FILE as before the edit. The write is on condition that FILE
  still has them.
- Each file is seen to be a regular file, or missing, before it's first read.
- The only other files written are the editor's, in a new folder that only you can open, and drafts
  under random names in the temporary folder.
- Once the editor has succeeded and its file has been read, the command tries to save that text as a
  draft before it parses it. A draft is only removed after the overlay has been written.
- If that text doesn't become an overlay, the message that's reported ends with the draft's path. Only
  if the draft couldn't be saved is it passed to the code that prints errors instead.
- If the editor fails, the same goes for what it saved, or else for the text that it was given.
- It counts as a success only if the overlay was written.

### Checked on every run
Turning an overlay into text isn't proved. So before each write, the command reads that text back,
and checks that it's the derived overlay and that applying it gives your edit. If not, it keeps your
draft and writes nothing. The proof about the written bytes rests on this check.

### Where the proofs stop
- They take a file to mean what the parser says, and don't say that the text in the editor is a
  faithful print of the tree.
- "The text that you saved" is what the library reads back, with U+FFFD for each byte that isn't
  UTF-8. If it can't read the editor's file, the message names that file, and no draft is made.
- They don't say that a good edit is accepted, or that a run doesn't crash. The last three above are
  about runs that get to their end.
- They end at the calls to Stet's library, which reads the command line, runs the editor, replaces
  the file and prints. It compares FILE just before replacing it, so a change that another program
  makes in that instant can be lost. A change to the base after its second reading isn't noticed.

## What's only tested
- That a good edit is accepted, with the right summary. Generated bases, lower overlays, old overlays
  and edits go through the whole command, which has to show, print and write what a separate model
  does.
- Reading and writing JSON and removal markers, including that two spellings of a value are equal.
- That FILE is refused if it's BASE or a LOWER under another name, or if it's given twice.
- That the editor gets the terminal and Ctrl-C, and that a signal leaves you a draft and a message.
- That a draft outlasts `kill -9`, and that others can't read it.
- That messages reach the screen, and the exit codes.
- That of two edits at once only one is written, and that a crash or a failing disk leaves the old
  overlay or the new one.
