// Carries my changes from the tree that my edit began with onto today's, which is "theirs". Here,
// none stands for a key that isn't there.
pub module

import tree { Tree, Value }

pub type Side = mine | theirs

// The side to take if there's a clash at each of these paths.
pub type Choices = Map<Text, Side>

pub data Clash { path: Text, start: Value?, mine: Value?, theirs: Value? }

// These are in the order of the editor's keys.
pub data Unsettled { clashes: List<Clash> }

pub fn changes(start: Tree, mine: Tree, theirs: Tree, choices: Choices) -> Tree fails Unsettled {
  var clashes = List<Clash>()
  carried = carry_keys(start, mine, theirs, "", choices, edit clashes)
  if not clashes.is_empty() { fail Unsettled { clashes } }
  carried
}

fn carry_keys(
  start: Tree,
  mine: Tree,
  theirs: Tree,
  prefix: Str,
  choices: Choices,
  edit clashes: List<Clash>,
) -> Tree {
  var carried = Tree()
  for key in keys_of_either(mine, theirs) {
    path = prefix + tree.path_step(key)
    value = carry_value(start.get(key), mine.get(key), theirs.get(key), path, choices, edit clashes)
    if take value is some(present) { carried[key] = present }
  }

  carried
}

fn keys_of_either(mine: Tree, theirs: Tree) -> List<Text> {
  (mine.keys() + theirs.keys().filter(key => not mine.has(key))).sorted()
}

fn carry_value(
  start: read Value?,
  mine: read Value?,
  theirs: read Value?,
  path: Str,
  choices: Choices,
  edit clashes: List<Clash>,
) -> Value? {
  // If two of the three are equal, going through the keys gives the same as taking a side. So this
  // comes first, and saves comparing a deep tree again at each of its levels.
  if mine is some(:group(my_keys)) and theirs is some(:group(their_keys)) {
    return :group(match start {
      some(:group(start_keys)) =>
        carry_keys(start_keys, my_keys, their_keys, "{path}.", choices, edit clashes)
      else => carry_keys(Tree(), my_keys, their_keys, "{path}.", choices, edit clashes)
    })
  }

  if mine == start { return theirs }
  if theirs == start or theirs == mine { return mine }

  match choices.get(path) {
    some(:mine) => mine
    some(:theirs) => theirs
    none => {
      clashes.push(Clash { path, start, mine, theirs })
      none
    }
  }
}
