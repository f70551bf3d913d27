// What carrying changes means. The whole tree is the group whose path is empty.
part of carry

// README.md's four rules, in their own order, give this result and leave no clash unsettled.
pub spec fn follows_rules(
  start: Value?,
  mine: Value?,
  theirs: Value?,
  path: Str,
  choices: Choices,
  result: Value?,
) -> Bool {
  decreases weight(mine)

  if mine == start {
    result == theirs
  } else if theirs == start or theirs == mine {
    result == mine
  } else if mine is some(:group(my_keys)) and theirs is some(:group(their_keys)) {
    result is some(:group(keys)) and every key: Text {
      if my_keys.has(key) or their_keys.has(key) {
        follows_rules(
          value_at(start, key),
          my_keys.get(key),
          their_keys.get(key),
          path_below(path, key),
          choices,
          keys.get(key),
        )
      } else {
        not keys.has(key)
      }
    }
  } else {
    choices.get(path) is some(side) and result == if side is :mine { mine } else { theirs }
  }
}

// Rule 4 is reached at this key or below it, at a path that no choice names.
pub spec fn has_unsettled_clash(
  start: Value?,
  mine: Value?,
  theirs: Value?,
  path: Str,
  choices: Choices,
) -> Bool {
  decreases weight(mine)

  mine != start
    and theirs != start
    and theirs != mine
    and if mine is some(:group(my_keys)) and theirs is some(:group(their_keys)) {
      any key: Text {
        (my_keys.has(key) or their_keys.has(key))
          and has_unsettled_clash(
            value_at(start, key),
            my_keys.get(key),
            their_keys.get(key),
            path_below(path, key),
            choices,
          )
      }
    } else {
      not choices.has(path)
    }
}

// The harm to rule out: whatever one side has added, changed or deleted since the start is in the
// result. It only gives way where the rival has changed that very key too, and was chosen by name.
pub spec fn keeps_changes(
  start: Value?,
  side: Value?,
  rival: Value?,
  rival_name: Side,
  path: Str,
  choices: Choices,
  result: Value?,
) -> Bool {
  decreases weight(side)

  if side is some(:group(side_keys)) and rival is some(:group(rival_keys)) {
    result is some(:group(keys)) and every key: Text {
      if side_keys.has(key) or rival_keys.has(key) {
        keeps_changes(
          value_at(start, key),
          side_keys.get(key),
          rival_keys.get(key),
          rival_name,
          path_below(path, key),
          choices,
          keys.get(key),
        )
      } else {
        not keys.has(key)
      }
    }
  } else {
    side == start or result == side or (rival != start and choices.get(path) == rival_name)
  }
}

pub spec fn is_carried(
  start: Value?,
  mine: Value?,
  theirs: Value?,
  path: Str,
  choices: Choices,
  result: Value?,
) -> Bool {
  follows_rules(start, mine, theirs, path, choices, result)
    and keeps_changes(start, theirs, mine, :mine, path, choices, result)
    and keeps_changes(start, mine, theirs, :theirs, path, choices, result)
}

// The code goes through the keys of two groups even where rule 1 or 2 would have taken one whole.
proof fn keys_give_the_same(
  start: Tree,
  mine: Tree,
  theirs: Tree,
  path: Str,
  choices: Choices,
  result: Tree,
) {
  require every key: Text {
    if mine.has(key) or theirs.has(key) {
      follows_rules(
        start.get(key),
        mine.get(key),
        theirs.get(key),
        path_below(path, key),
        choices,
        result.get(key),
      )
    } else {
      not result.has(key)
    }
  }

  claim follows_rules(:group(start), :group(mine), :group(theirs), path, choices, :group(result))

  if mine == start {
    prove every key: Text { result.get(key) == theirs.get(key) }
    prove result == theirs
  } else if theirs == start or theirs == mine {
    prove every key: Text { result.get(key) == mine.get(key) } by {
      mine_is_taken(
        start.get(key),
        mine.get(key),
        theirs.get(key),
        path_below(path, key),
        choices,
        result.get(key),
      )
    }

    prove result == mine
  }
}

// Rule 2 gives mine, even where rule 1 comes first.
proof fn mine_is_taken(
  start: Value?,
  mine: Value?,
  theirs: Value?,
  path: Str,
  choices: Choices,
  result: Value?,
) {
  claim if (theirs == start or theirs == mine)
      and follows_rules(start, mine, theirs, path, choices, result) {
    result == mine
  }

  if mine == start and (theirs == start or theirs == mine) and result == theirs {
    if theirs == start {
      equals_agree(mine, start, mine)
      equals_agree(theirs, start, theirs)
      equals_agree(start, theirs, mine)
    }

    equals_agree(result, theirs, result)
    equals_agree(theirs, result, mine)
  }
}

proof fn equals_agree(original: Value?, first: Value?, second: Value?) {
  require original == first, original == second
  decreases weight(original)
  claim first == second

  if original is some(:group(keys))
      and first is some(:group(firsts))
      and second is some(:group(seconds)) {
    prove every key: Text { firsts.get(key) == seconds.get(key) } by {
      equals_agree(keys.get(key), firsts.get(key), seconds.get(key))
    }
  }
}

// Counts the keys at every depth, to show that the definitions above come to an end.
spec fn weight(value: Value?) -> Int {
  if value is some(present) { node_count(present) } else { 0 }
}

spec fn node_count(value: Value) -> Int {
  claim result >= 1
  claim if value is :group(keys) {
    every _, inner in keys { node_count(inner) < result }
  }

  :group(keys) = value else return 1
  var count = 1
  for _, inner in keys {
    invariant count >= 1
    invariant every key, done in keys { _rest.has(key) or node_count(done) < count }

    count += node_count(inner)
  }

  count
}
