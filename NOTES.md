# Notes

## Open questions about the spec
None.

## Rules that must always hold
"The base" is all that's below the overlay that's written: BASE, merged with each LOWER. "The edited
tree" is the tree that you saved. With `--resume`, it's today's tree with your changes carried onto it.

1. Applying the written overlay to the base gives exactly the edited tree, with its lists in order.
2. The overlay is the smallest that does so. It never sets a key to the value that the base already
   gives it, and never removes a key that the base lacks. So it's empty if the edited tree is the same
   as the base.
3. No overlay is written unless your edit parsed, every clash is settled and the reproduction check
   passed.
4. Your edit isn't lost, within the limits that README.md gives. It's kept as a draft, and you're told
   where, unless the overlay has been written, or a dry run has printed it and you changed nothing in
   the editor.
5. Only the overlay that you named is changed, and never over a change that somebody made during the
   run. A run removes no draft but its own, and never changes the one that it resumes, or its start.
6. Resuming keeps every change of yours, unless you name that clash with `--theirs`. It keeps every
   change that somebody else has made since your edit began, unless you name that clash with `--mine`.
   That goes for a draft of a resumed draft too. A setting that's back as it was in the start counts
   as unchanged.
7. If the files still give the start, resuming writes the overlay that saving that text would have
   written.
8. If `--dry-run` stands as an argument by itself, before any `--`, the run never creates, replaces or
   touches the overlay's file.
9. The overlay that a dry run prints is the one that the same run without `--dry-run` would write,
   byte for byte, apart from a newline that's added if it doesn't end with one.
10. Every entry that leaves the overlay for having no effect is named.

## Other rules

### Trees and overlays
- Keys are shown and written in sorted order. An overlay that's already right keeps its layout, and a
  dry run prints that as it is, with no escapes for characters that a terminal would act on.
- A number keeps its spelling, so changing `1` to `1.0` is a change.
- An empty overlay is written as `{}`, and its file isn't removed.
- JSON is strict: no comments, trailing commas, repeated keys or halves of surrogate pairs. The JSON
  library reads up to 10,000 levels and 1 GiB, and a removal marker counts as a level.
- The summary compares the edited tree with the one that the files gave when the run began. Entries
  that had no effect are dropped even if you change nothing.
- With `--resume`, it's the carried tree that's searched for a typed removal marker, so one that's
  overruled by `--theirs` doesn't count. The whole tree is no key's value, so it may be
  `{"$remove": true}`.

### The command line
- As after `-o`, any argument that begins with a dash is refused after `--mine` or `--theirs`, even
  `-` or `-3`. `--no-edit` may be repeated.
- `--mine` and `--theirs` settle the clash that's at PATH in this run, even if theirs has changed again
  since you were shown it.

### Writing the overlay
- If the summary can't be printed, nothing is written.
- An overlay that can't be written, as in a folder that doesn't exist, is only found out after the edit.
- If the disk fails just after the overlay is replaced, that's reported as a failure, since the new
  overlay might not survive a power cut.
- A symbolic link to the overlay is followed, but another hard link to it keeps the old contents. A
  link inside `$TMPDIR` or /tmp that leads out of there is refused.
- A new overlay's permissions follow your umask.

### Drafts
- A draft that's needed and can't be saved is printed on standard error, with `\x` escapes for
  characters that a terminal would act on. It has no start, and it doesn't make a dry run fail. If only
  the start can't be saved, the draft is still kept, and the message says that it has no start.
- A draft needn't keep bytes that aren't UTF-8. Each becomes U+FFFD when an edit is saved or resumed,
  and an edit with a raw U+FFFD is refused. To mean that character, write `\ufffd`, as it's shown.
- A resumed edit's new draft holds what you saved, without anybody else's changes.

### The editor and signals
- The editor shares the command's standard input and standard error, and without a terminal, its
  standard output too.
- An editor whose file can't be read back counts as failed, so any other files that it left are
  mentioned. So is its folder if that can't be listed. What a successful editor leaves there stays too,
  but isn't mentioned.
- Ctrl-\ is treated like Ctrl-C. A signal waits for the tree that's being parsed or checked, and
  sending it again doesn't hurry that.
