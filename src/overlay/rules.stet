// What overlays mean, in terms that don't depend on the code. In these definitions, none stands for
// a key that isn't there.
part of overlay

pub spec fn value_at(parent: Value?, key: Text) -> Value? {
  if parent is some(:group(keys)) { keys.get(key) } else { none }
}

// The same keys with the same leaves, at every depth.
spec fn is_same(first: Value?, second: Value?) -> Bool {
  if first is some(value) {
    second is some(other) and is_same_value(value, other)
  } else {
    second is none
  }
}

spec fn is_same_value(first: Value, second: Value) -> Bool {
  match first {
    :leaf(text) => second is :leaf(other) and text == other
    :group(keys) => second is :group(others)
      and (every key, _ in others { keys.has(key) })
      and every key, value in keys {
        others.get(key) is some(other) and is_same_value(value, other)
      }
  }
}

// Applying the change to a key that holds `before` leaves it holding `after`.
pub spec fn turns_into(before: Value?, change: Change, after: Value?) -> Bool {
  match change {
    :remove => after is none
    :set(leaf) => after is some(:leaf(now)) and now == leaf
    :merge(inner) => after is some(:group(_))
      and (every key, entry in inner {
        turns_into(value_at(before, key), entry, value_at(after, key))
      })
      and every key: Text {
        inner.has(key) or is_same(value_at(before, key), value_at(after, key))
      }
  }
}

// Nothing in the change removes a missing key, sets a key to the value that it has, or names a
// group without changing it.
spec fn is_needed(before: Value?, change: Change) -> Bool {
  match change {
    :remove => before is not none
    :set(leaf) => not (before is some(:leaf(was)) and was == leaf)
    :merge(inner) => (before is not some(:group(_)) or not inner.is_empty())
      and every key, entry in inner { is_needed(value_at(before, key), entry) }
  }
}

// Every entry of `change` is in `other` too, at every depth.
spec fn is_within(change: Change, other: Change) -> Bool {
  match change {
    :remove => other is :remove
    :set(leaf) => other is :set(other_leaf) and leaf == other_leaf
    :merge(inner) => other is :merge(others) and every key, entry in inner {
      others.get(key) is some(other_entry) and is_within(entry, other_entry)
    }
  }
}

// The overlay turns the base into the edited tree, has no needless entry, is within any other that
// gives that tree, and is empty just when the two trees are the same.
pub spec fn is_smallest_for(base: Tree, overlay: Overlay, edited: Tree) -> Bool {
  turns_into(:group(base), :merge(overlay), :group(edited))
    and (every key, change in overlay { is_needed(base.get(key), change) })
    and overlay.is_empty() == is_same_value(:group(base), :group(edited))
    and every other: Overlay {
      if turns_into(:group(base), :merge(other), :group(edited)) {
        is_within(:merge(overlay), :merge(other))
      }
    }
}

// An overlay that's read from a file may have its keys in another order than `derive` gave them.
pub proof fn equal_to_derived_is_smallest(base: Tree, written: Overlay, edited: Tree) {
  require written == derive(base, edited)
  claim is_smallest_for(base, written, edited)

  derived = derive(base, edited)
  prove every key, change in written {
    is_needed(base.get(key), change) and turns_into(base.get(key), change, edited.get(key))
  } by {
    equal_changes_agree(base.get(key), change, derived[key], edited.get(key))
  }

  prove turns_into(:group(base), :merge(written), :group(edited))
  is_empty_when_unchanged(base, edited)
  prove every other: Overlay {
    if turns_into(:group(base), :merge(other), :group(edited)) {
      is_within(:merge(written), :merge(other))
    }
  } by {
    if turns_into(:group(base), :merge(other), :group(edited)) and not written.is_empty() {
      needed_is_within(:group(base), :merge(written), :merge(other), :group(edited))
    }
  }
}

pub proof fn reproduces_the_edit(base: Tree, edited: Tree) {
  claim is_same_value(:group(apply(base, derive(base, edited))), :group(edited))

  overlay = derive(base, edited)
  has_one_outcome(:group(base), :merge(overlay), :group(apply(base, overlay)), :group(edited))
}

// Whatever other overlay gives the same tree, it has every entry that the derived one has.
pub proof fn is_the_smallest(base: Tree, other: Overlay) {
  claim is_within(:merge(derive(base, apply(base, other))), :merge(other))

  edited = apply(base, other)
  prove every key, change in derive(base, edited) {
    other.get(key) is some(entry) and is_within(change, entry)
  } by {
    has_an_effect(base.get(key), change, edited.get(key))
    needed_is_within(base.get(key), change, other[key], edited.get(key))
  }
}

pub proof fn is_empty_when_unchanged(base: Tree, edited: Tree) {
  claim derive(base, edited).is_empty() == is_same_value(:group(base), :group(edited))

  overlay = derive(base, edited)
  if not overlay.is_empty() { has_an_effect(:group(base), :merge(overlay), :group(edited)) }
}

proof fn is_same_as_itself(value: Value) {
  about is_same_value(value, value)
  claim is_same_value(value, value)

  if value is :group(keys) {
    prove every _, inner in keys { is_same_value(inner, inner) } by { is_same_as_itself(inner) }
  }
}

proof fn copies_are_same(original: Value, first: Value, second: Value) {
  require is_same_value(original, first), is_same_value(original, second)
  claim is_same_value(first, second)

  if original is :group(keys) and first is :group(firsts) and second is :group(seconds) {
    prove every key, value in keys { is_same_value(firsts[key], seconds[key]) } by {
      copies_are_same(value, firsts[key], seconds[key])
    }
  }
}

proof fn has_one_outcome(before: Value?, change: Change, first: Value?, second: Value?) {
  require turns_into(before, change, first), turns_into(before, change, second)
  claim is_same(first, second)

  if change is :merge(inner) {
    prove every key, entry in inner { is_same(value_at(first, key), value_at(second, key)) } by {
      has_one_outcome(value_at(before, key), entry, value_at(first, key), value_at(second, key))
    }

    prove every key: Text { is_same(value_at(first, key), value_at(second, key)) } by {
      if not inner.has(key)
          and value_at(before, key) is some(a)
          and value_at(first, key) is some(b)
          and value_at(second, key) is some(c) {
        copies_are_same(a, b, c)
      }
    }
  }
}

proof fn equal_changes_agree(before: Value?, change: Change, other: Change, after: Value?) {
  require change == other, is_needed(before, other), turns_into(before, other, after)
  claim is_needed(before, change) and turns_into(before, change, after)

  if change is :merge(inner) and other is :merge(others) {
    prove every key, entry in inner {
      is_needed(value_at(before, key), entry)
        and turns_into(value_at(before, key), entry, value_at(after, key))
    } by {
      equal_changes_agree(value_at(before, key), entry, others[key], value_at(after, key))
    }
  }
}

proof fn has_an_effect(before: Value?, change: Change, after: Value?) {
  require is_needed(before, change), turns_into(before, change, after)
  claim not is_same(before, after)

  if change is :merge(inner) {
    prove every key, entry in inner {
      not is_same(value_at(before, key), value_at(after, key))
    } by {
      has_an_effect(value_at(before, key), entry, value_at(after, key))
    }

    if not inner.is_empty() { prove inner.has(inner.key_at(0)) }
  }
}

proof fn needed_is_within(before: Value?, change: Change, other: Change, after: Value?) {
  require is_needed(before, change),
    turns_into(before, change, after),
    turns_into(before, other, after)
  claim is_within(change, other)

  if change is :merge(inner) and other is :merge(others) {
    prove every key, entry in inner {
      others.get(key) is some(other_entry) and is_within(entry, other_entry)
    } by {
      has_an_effect(value_at(before, key), entry, value_at(after, key))
      needed_is_within(value_at(before, key), entry, others[key], value_at(after, key))
    }
  }
}
