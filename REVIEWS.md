# Reviews

## 2027-01-07, of 3edf745 (after `--dry-run`)
**No bug found.** All of this was tried on the built program:
- 2,400 random stacks, edits and resumed drafts against a new model, each as a dry run and a real one.
  They had odd keys (`$remove`, empty, dotted, control characters), BOMs and CRLF, and 635 had clashes.
- Odd numbers, escapes, options, file names and values of `$TMPDIR`. Files that were empty, cut short,
  linked or replaced during the edit. Output that was full, closed or added to FILE.
- Editors that fail, remove their file or don't wait, and a terminal with Ctrl-C, Ctrl-Z and a hang-up.
- Twelve edits at once, resumed until all were in, 15 times over. None was lost.
- 600 signals at random moments, `kill -9` among them. No finished edit was lost, and no dry run wrote.
- 500,000 keys, a list of 3 million, a 50 MB string, 10,000 levels and 10,000 clashes, each in under
  5 s. 500 lower overlays on 100,000 keys took 18 s.

Not tried: a user other than root, a disk that's really full, and files near 1 GiB.

### For the owner to decide
Each of these was seen, and could hurt a user. The worst come first.

1. **Saving a preview hides the editor.** With `VISUAL=vim`, `edit-tree base.json -o m.json --dry-run >
   preview.txt` shows only vim's warning that its output isn't a terminal, and then waits. Vim's screen
   goes into preview.txt, which got 2 KB of escape codes before the summary. Any command that opens an
   editor may do this, but it's the obvious way to show a colleague. A dry run on the terminal, and then
   `--resume DRAFT --no-edit --dry-run > preview.txt`, avoids it. Should the editor always get the
   terminal, or should README.md teach that?
2. **A forgotten PATH makes a dry run real.** `--resume d.json --no-edit --mine --dry-run` writes FILE
   and exits with 0, since `--dry-run` is taken as the PATH, and a PATH that's no clash is ignored. An
   empty, unquoted shell variable does the same. Should such a PATH have to be spelled `--mine=--dry-run`?
3. **`--mine` overrules a value that you never saw.** A dry run with `--mine a` showed `~ a: 3 -> 2`.
   Somebody then set `a` to 4, and the real run wrote 2 over it, with only `~ a: 4 -> 2` to show for it.
4. **An editor that doesn't wait counts as success.** The run says `No changes.`, rewrites FILE without
   its entries that had no effect, and removes the editor's folder, so the later save fails.
5. **Unsaved typing isn't in the draft that you're told of.** After SIGTERM or a hang-up, with changes
   that vim hadn't saved, the message names a draft of the unchanged tree. The changes are only in vim's
   swap file, in an `edit-tree-*` folder that nothing mentions.
6. **`kill -9` with the editor open leaves a draft without a start,** so it can't be resumed.
7. **A dry run exits with 0 when its draft can't be saved.** The edit is then only on standard error.
8. **An edit saved as Latin-1 loses its accents,** even in the draft: the é of `café` becomes U+FFFD.
9. **A dry run prints a kept layout raw,** so U+202E or U+009B in FILE reaches the terminal.
10. **Links.** Another hard link to FILE keeps the old contents, with no warning. A symbolic link that
    leads out of /tmp is refused with advice to edit package.stet, and if `$TMPDIR` is such a link, the
    editor can't be opened at all.

Only 1 and 5 are new. README.md or NOTES.md already names the others.

## 2027-01-07, of e3d6ec3 (the same code, where the first review didn't look)
**No bug found.** All of this was tried on the built program:
- Files outside /tmp, where the limits in package.stet are narrower: each spelling of `--overlay`, `..`
  after a link, a dangling link and a 255-byte name. FILE kept its owner, ACL and attributes.
- 1,713 runs with file system calls made to fail, one after another, as on a full, failing or forbidden
  disk. FILE was always the old one or the new, and the edit was always written, named or printed.
- Runs killed or stalled at chosen system calls. A second run waited for a stalled one, and didn't
  overwrite it. Folders and links replaced during the edit, and the command as its own editor.
- `nohup`, `flock`, closed input and error streams, and low limits on open files and file size.
- On a terminal, vim's `:cq` and `:q!`, Ctrl-C in ed, starting in the background, and piped input.
- A 1,000 MiB base took 15 s and 7 GB, and a 1,030 MiB one was refused. Two million keys took 10 s, and
  40,000 `--mine` and `--theirs` took 2 s.

Still not tried: a user other than root, and a disk that's really full. Their errors were only injected.

### For the owner to decide
Each of these was seen, could hurt a user, and isn't in the list above. The worst come first.

1. **A draft doesn't know which files it was for.** With `tls` true in base.json, false in site.json and
   true in m.json, I previewed a change to `port`, and the overlay shown kept `"tls": true`. Resuming
   that draft with site.json forgotten wrote an overlay without it, which turns `tls` off for that
   machine. The only sign was `Dropping 1 overlay entry that had no effect.` A draft made for paris.json
   is also written to rome.json without a warning, and drafts' names are random. Should a resume warn
   if it names other files?
2. **Dropped entries aren't named.** If FILE pins `b` to the value that the base has today, any run drops
   the pin, as SPEC.md requires, and `b` then follows the base. Should the summary say which keys go?
3. **Taking a change back in a resumed draft doesn't undo it.** A draft changed `a` from 1 to 2, and was
   resumed and written. I resumed it again, and typed 1. The run said `No changes.` and exited with 0, and
   `a` stayed 2. That follows the first of the four rules, but isn't what I saved.
4. **A removal marker that's typed in the editor is a value.** Changing `"debug": true` to
   `"debug": {"$remove": true}` writes `{"$$remove": true}`, so `debug` becomes an object and isn't
   removed. The summary has `~` where a removal has `-`, and there's no other warning.
5. **An old marker can bring a group back.** With `{"cache": {"ttl": {"$remove": true}}}` in FILE, setting
   `cache` to `false` in the base gives that machine `"cache": {}`. A run then writes that into FILE.
6. **The short gaps that README.md names are real.** `kill -9` just after the editor's file is removed
   lost a saved edit. A little later, it left it only in a hidden `.edit-tree-draft-*.saving~` file,
   which README.md's `*draft*.json` doesn't match. With the final rename stalled, another program's write
   to FILE was lost, and a change to the base went unnoticed. README.md doesn't name one more: a
   `chmod 600` of FILE during the write was undone.
7. **If the editor's file can't be read back, it gets no start.** The message names it, and the edit is
   in it, but it can't be resumed.
