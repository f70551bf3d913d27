# Notes

## Open questions about the spec
- **Which overlay is written, and what is "the base" when there's a stack?** The user names one overlay
  to write, and it goes on top. Its base is all that's below it: the base file, merged with the other
  overlays. So an unchanged tree gives an empty overlay if that overlay is new or had no effect. One
  that already changed something keeps those changes, since emptying it wouldn't reproduce the tree.
- **What format are the files in?** JSON, with `{"$remove": true}` as the removal marker, so that
  `null` stays an ordinary value.
- **Does "exactly" cover the order of keys?** No. The order of a list's items counts, and the order of
  keys doesn't.
- **Should a draft be merged with changes that others have made since?** It isn't. It's the whole tree,
  so reusing it undoes them, and only the summary shows that. The alternative is a `--resume` option
  that applies just your changes to the files as they are now, and stops at a conflict.
- **Must a draft keep bytes that aren't UTF-8?** It doesn't, so an `é` that was saved as Latin-1 has to
  be typed again. Stet's `user` library replaces such bytes and removes the editor's file. The
  alternative is to start the editor without that library, which would also close the moment in which
  a crash loses the edit.

## Rules that must always hold
1. Applying the written overlay to the base gives exactly the tree I saved, with its lists in order.
2. The overlay is the smallest that does so. It never sets a key to the value that the base already
   gives it, and never removes a key that the base lacks.
3. If my tree is the same as the base, the overlay is empty.
4. No overlay is written unless my edit parsed and the reproduction check passed.
5. My edit isn't lost. If it can't become an overlay, it's kept as a draft, and I'm told where.
6. Only the overlay that I named is changed, and never over a change that somebody made while I edited.

## Other rules
- Keys are shown and written in sorted order. An overlay that's already right keeps its layout.
- A number keeps its spelling, so changing `1` to `1.0` is a change.
- The summary compares the tree you saved with the one you were shown. It also counts the entries that
  are dropped from the overlay for having no effect, which happens even if you change nothing.
- An empty overlay is written as `{}`, and its file isn't removed.
- JSON is strict: no comments, trailing commas, repeated keys or halves of surrogate pairs. The JSON
  library reads up to 10,000 levels and 1 GiB, and a removal marker counts as a level.
- An edit with a raw U+FFFD is refused, as a sign that it wasn't saved as UTF-8. Its draft has U+FFFD
  in place of each bad byte. To mean that character, write `\ufffd`, which is how it's shown.
- Drafts go in `$TMPDIR`, or else /tmp, where only you can read them, and a run only removes its own,
  once the overlay is written. One that's needed and can't be saved is printed on standard error,
  with `\x` escapes for characters that a terminal would act on.
- If the summary can't be printed, or the base, a lower overlay or the overlay has changed by the time
  that it has been, nothing is written and the draft is kept.
- If the disk fails just after the overlay is replaced, that's reported as a failure and the draft
  is kept, since the new overlay might not survive a power cut.
- Ctrl-\ is treated like Ctrl-C. A signal waits for the tree that's being parsed or checked, and
  sending it again doesn't hurry that. Rule 5 holds within the two limits that README.md gives.
- All the files have to be regular files, and the overlay can't also be the base or a lower overlay.
- `--overlay` can only be given once.
- An overlay that can't be written, as in a folder that doesn't exist, is only found out after the edit.
- A symbolic link to the overlay is followed, but another hard link to it keeps the old contents. A
  link inside `$TMPDIR` or /tmp that leads out of there is refused.
- A new overlay's permissions follow your umask, and an existing one keeps its own.
