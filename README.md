# edit-tree

Opens a tree of settings in your editor, merged with its overlays, and writes the smallest overlay
that produces your edits. Build it with `stet build`, which writes tmp/main, and put that on your
PATH as `edit-tree`.

    edit-tree BASE [LOWER...] --overlay FILE

It applies each LOWER overlay to BASE in order, then FILE, and opens the result in `$VISUAL` or
`$EDITOR`. When you save and close it, it prints your changes and rewrites FILE, which needn't exist
yet. Here sed stands in for the editor:

    $ echo '{"db": {"host": "localhost", "port": 5432}, "debug": true}' > base.json
    $ echo '{"db": {"host": "db.paris"}}' > site.json
    $ VISUAL="sed -i -e s/5432/6432/ -e s/debug/trace/" edit-tree base.json site.json -o machine.json
    ~ db.port: 5432 -> 6432
    - debug: true
    + trace: true
    Wrote machine.json.
    $ cat machine.json
    {
      "db": {
        "port": 6432
      },
      "debug": {
        "$remove": true
      },
      "trace": true
    }

If the editor fails, or your edit doesn't parse or can't be written, it says where it kept your
draft. Mend the draft, and run the same command with `VISUAL="cp DRAFT"` to use it.

It exits with 0 if the overlay was written, with 1 if the edit wasn't saved, and with 2 for a wrong
command line, a file that it can't use or no editor.

While the editor is open, Ctrl-C is the editor's to handle. SIGTERM or SIGHUP stops the editor, and
once it has closed, those or Ctrl-C stop the command. It first keeps your draft and says where,
unless it has already written the overlay, and then it ends by that signal. There are two limits:
- If the terminal has gone, you can't be told. Look for the newest `*draft*.json` in `$TMPDIR`, or
  else /tmp. It's there too if the command is killed outright while the editor is open.
- Between the editor's closing and the write, your edit is only in memory, so `kill -9`, a power cut
  or running out of memory loses it. That's a moment for most trees, and seconds for a huge one.

## The files
The base and the overlays are JSON objects. An overlay's objects are merged key by key, and any other
value, such as a list or `null`, replaces what's below it. `{"$remove": true}` removes a key. If a
setting is itself named `$remove`, an overlay spells it `$$remove`, and `$$remove` takes a third `$`.
Nothing inside a list is special.

## What's proved
For any base tree and any edited tree, once they've been parsed:
- Applying the derived overlay to the base gives exactly the edited tree.
- The overlay never sets a key to the value that the base gives it, and never removes a key that the
  base lacks. Any other overlay that gives the same tree has all of its entries.
- The overlay is empty if the two trees are the same, and only then.

For any run of the command:
- An overlay is written only if the editor's text parsed, and the very bytes that are written passed
  the reproduction check. That check runs every time: it reads the overlay's text back, applies it
  and compares the result with the edit.
- Once the editor has succeeded and its file has been read, the text that you saved either becomes an
  overlay, or is passed to the code that keeps drafts.

## What's only tested
- Reading and writing JSON and removal markers, including that two spellings of a value are equal.
- That the command merges the right files in the right order, writes to the one that you named, and
  prints the right summary.
- That a draft reaches the disk or the screen, and is kept when the editor fails.
- That a file that changes during your edit isn't overwritten, and that a crash or a failing disk
  leaves the old overlay or the new one.
