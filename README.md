# edit-tree

Opens a tree of settings in your editor, and writes the smallest overlay that produces your edits.
