// Carries my changes from the tree that my edit began with onto today's, which is "theirs". Here,
// none stands for a key that isn't there.
pub module

import tree { Tree, Value, path_below }
import ./overlay { value_at }

part carry_rules

pub type Side = mine | theirs

// The side to take if there's a clash at each of these paths.
pub type Choices = Map<Text, Side>

pub data Clash { path: Text, start: Value?, mine: Value?, theirs: Value? }

// These are in the order of the editor's keys.
pub data Unsettled { clashes: List<Clash> }

pub fn changes(start: Tree, mine: Tree, theirs: Tree, choices: Choices) -> Tree fails Unsettled {
  claim fails == has_unsettled_clash(:group(start), :group(mine), :group(theirs), "", choices)
  claim if succeeds {
    is_carried(:group(start), :group(mine), :group(theirs), "", choices, :group(result))
  }

  // If nobody else has changed anything, it's as if my tree had just been saved.
  claim if theirs == start { succeeds and result == mine }

  var clashes = List<Clash>()
  carried = carry_keys(start, mine, theirs, "", choices, edit clashes)
  if not clashes.is_empty() { fail Unsettled { clashes } }

  proof mine_is_taken(:group(start), :group(mine), :group(theirs), "", choices, :group(carried))
  carried
}

fn carry_keys(
  start: Tree,
  mine: Tree,
  theirs: Tree,
  path: Str,
  choices: Choices,
  edit clashes: List<Clash>,
) -> Tree {
  claim clashes.size >= old clashes.size
  claim (clashes.size > old clashes.size)
    == has_unsettled_clash(:group(start), :group(mine), :group(theirs), path, choices)
  claim if clashes.size == old clashes.size {
    is_carried(:group(start), :group(mine), :group(theirs), path, choices, :group(result))
  }

  var carried = Tree()
  keys = keys_of_either(mine, theirs)
  for key in keys {
    invariant clashes.size >= old clashes.size
    invariant every other, _ in carried { keys.has(other) and not _rest.has(other) }
    invariant (clashes.size > old clashes.size) == any other in keys {
      not _rest.has(other)
        and has_unsettled_clash(
          start.get(other),
          mine.get(other),
          theirs.get(other),
          path_below(path, other),
          choices,
        )
    }

    invariant clashes.size > old clashes.size or every other in keys {
      _rest.has(other)
        or (is_carried(
          start.get(other),
          mine.get(other),
          theirs.get(other),
          path_below(path, other),
          choices,
          carried.get(other),
        ))
    }

    key_path = path_below(path, key)
    value =
      carry_value(start.get(key), mine.get(key), theirs.get(key), key_path, choices, edit clashes)
    if take value is some(present) { carried[key] = present }
  }

  proof if clashes.size == old clashes.size {
    keys_give_the_same(start, mine, theirs, path, choices, carried)
  }

  carried
}

// A Set keeps the order that its keys came in.
fn keys_of_either(mine: Tree, theirs: Tree) -> Set<Text> {
  claim every key: Text { result.has(key) == (mine.has(key) or theirs.has(key)) }

  Set.of((mine.keys() + theirs.keys()).sorted())
}

fn carry_value(
  start: read Value?,
  mine: read Value?,
  theirs: read Value?,
  path: Str,
  choices: Choices,
  edit clashes: List<Clash>,
) -> Value? {
  claim clashes.size >= old clashes.size
  claim (clashes.size > old clashes.size) == has_unsettled_clash(start, mine, theirs, path, choices)
  claim if clashes.size == old clashes.size {
    is_carried(start, mine, theirs, path, choices, result)
  }

  // If two of the three are equal, going through the keys gives the same as taking a side. So this
  // comes first, and saves comparing a deep tree again at each of its levels.
  if mine is some(:group(my_keys)) and theirs is some(:group(their_keys)) {
    return :group(carry_keys(tree.keys_in(start), my_keys, their_keys, path, choices, edit clashes))
  }

  if mine == start { return theirs }
  if theirs == start or theirs == mine { return mine }

  match choices.get(path) {
    some(:mine) => mine
    some(:theirs) => theirs
    none => {
      clashes.push(Clash { path, start, mine, theirs })
      none
    }
  }
}
