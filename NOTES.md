# Notes

## Open questions about the spec
None.

## Rules that must always hold
"The edited tree" is the tree that I saved. With `--resume`, it's today's tree with my changes carried
onto it.

1. Applying the written overlay to the base gives exactly the edited tree, with its lists in order.
2. The overlay is the smallest that does so. It never sets a key to the value that the base already
   gives it, and never removes a key that the base lacks.
3. If the edited tree is the same as the base, the overlay is empty.
4. No overlay is written unless my edit parsed, every clash is settled and the reproduction check
   passed.
5. My edit isn't lost. If it can't become an overlay, it's kept as a draft, and I'm told where.
6. Only the overlay that I named is changed, and never over a change that somebody made during the
   run. A draft that I resume, and its start, are never changed or removed.
7. Resuming never undoes a change that somebody else made since my edit began, unless I name that
   clash with `--mine`. That goes for a draft of a resumed draft too.
8. Every change of mine is in the result, unless I name that clash with `--theirs`.
9. If the files still give the start, resuming writes the overlay that saving that text would have
   written.
10. A dry run never creates, replaces or touches the overlay's file.
11. The overlay that a dry run prints is the one that the same run without `--dry-run` would write,
    byte for byte, apart from a newline that's added if it doesn't end with one.
12. No run writes the overlay if `--dry-run` stands as an argument by itself, before any `--`.
13. Every entry that leaves the overlay for having no effect is named.

## Other rules
- The base is all that's below the overlay that's written: the base file, merged with the lower
  overlays. So an unchanged tree gives an empty overlay only if that overlay is new or had no effect.
- The files are JSON, with `{"$remove": true}` as the removal marker, so `null` is an ordinary value.
- The order of a list's items counts, and the order of keys doesn't.
- Keys are shown and written in sorted order. An overlay that's already right keeps its layout.
- A number keeps its spelling, so changing `1` to `1.0` is a change.
- The summary compares the edited tree with the one that the files gave when the run began. Entries
  that had no effect are dropped from the overlay even if you change nothing.
- With `--resume`, it's the carried tree that's searched for a typed removal marker, so one that's
  overruled by `--theirs` doesn't count. The whole tree is no key's value, so it may be
  `{"$remove": true}`.
- An empty overlay is written as `{}`, and its file isn't removed.
- JSON is strict: no comments, trailing commas, repeated keys or halves of surrogate pairs. The JSON
  library reads up to 10,000 levels and 1 GiB, and a removal marker counts as a level.
- A draft needn't keep bytes that aren't UTF-8. Each becomes U+FFFD when an edit is saved or resumed,
  and an edit with a raw U+FFFD is refused. To mean that character, write `\ufffd`, as it's shown.
- Drafts go in `$TMPDIR`, or else /tmp, where only you can read them, and a run only removes its own,
  once the overlay is written, or once a dry run has printed it and you changed nothing in the editor.
  One that's needed and can't be saved is printed on standard error, with `\x` escapes for characters
  that a terminal would act on. That doesn't make a dry run fail.
- Each draft gets a start, which is saved just after it, is as private and is removed with it. If
  only the start can't be saved, the draft is still kept, and the message says that it has no start.
  A draft that's printed has none.
- A resumed edit's new draft holds what you saved, without anybody else's changes, and has the old
  start. It doesn't remember `--mine` or `--theirs`.
- A draft that has been resumed and written may be resumed again, by the same four rules. A setting
  that somebody has put back as it was in the start counts as unchanged, in rule 7 too, so my change
  is made again.
- `--mine` and `--theirs` settle the clash that's at PATH in this run, even if theirs has changed again
  since you were shown it.
- As after `-o`, any argument that begins with a dash is refused after `--mine` or `--theirs`, even
  `-` or `-3`.
- If the summary can't be printed, or the base, a lower overlay or the overlay has changed by the time
  that it has been, nothing is written and the draft is kept.
- Whatever stops a real run before its write stops a dry run in the same way, and no overlay is
  printed. If the overlay can't be printed, the draft is kept and the exit code is 1.
- A dry run that succeeds keeps its draft if I changed the text in the editor, and a second line on
  standard error says where.
- A dry run prints a kept layout as it is, with no escapes for characters that a terminal would act on.
- If the disk fails just after the overlay is replaced, that's reported as a failure and the draft
  is kept, since the new overlay might not survive a power cut.
- Only the editor's standard output is moved to the terminal. It shares the command's standard input and
  standard error, and without a terminal, its standard output too.
- An editor whose file can't be read back counts as failed, so any other files that it left are
  mentioned. So is its folder if that can't be listed. What a successful editor leaves there stays too,
  but isn't mentioned.
- Ctrl-\ is treated like Ctrl-C. A signal waits for the tree that's being parsed or checked, and
  sending it again doesn't hurry that. Rule 5 holds within the limits that README.md gives.
- All the files have to be regular files, and the overlay can't also be the base or a lower overlay.
- `--overlay`, `--resume` and `--dry-run` can each only be given once. `--no-edit` may be repeated.
- An overlay that can't be written, as in a folder that doesn't exist, is only found out after the edit,
  and never by a dry run.
- A symbolic link to the overlay is followed, but another hard link to it keeps the old contents. A
  link inside `$TMPDIR` or /tmp that leads out of there is refused.
- A new overlay's permissions follow your umask, and an existing one keeps its own.
