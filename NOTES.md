# Notes

## Open questions about the spec
- **Which overlay is written, and what is "the base" when there's a stack?** The user names one overlay
  to write, and it goes on top. Its base is all that's below it: the base file, merged with the other
  overlays. So an unchanged tree gives an empty overlay if that overlay is new or had no effect. One
  that already changed something keeps those changes, since emptying it wouldn't reproduce the tree.
- **What format are the files in?** JSON, with `{"$remove": true}` as the removal marker, so that
  `null` stays an ordinary value.
- **Does "exactly" cover the order of keys?** No. The order of a list's items counts, and the order of
  keys doesn't.

## Rules that must always hold
1. Applying the written overlay to the base gives exactly the tree I saved, with its lists in order.
2. The overlay is the smallest that does so. It never sets a key to the value that the base already
   gives it, and never removes a key that the base lacks.
3. If my tree is the same as the base, the overlay is empty.
4. No overlay is written unless my edit parsed and the reproduction check passed.
5. My edit isn't lost. If it can't become an overlay, it's kept as a draft, and I'm told where.
6. Only the overlay that I named is changed, and never over a change that somebody made while I edited.
