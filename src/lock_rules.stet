// The rules under "Which lock protects what" in NOTES.md, for claims. They call none of the code
// that they judge, so that one slip can't change both.
part of lock

// Whether a task that reads `read` under `ours`, and one that writes `written` under `theirs`, hold
// one lock whenever that's the same data.
pub spec fn are_one_lock(ours: Lock, read: Cell, theirs: Lock, written: Cell) -> Bool {
  may_be_one(ours.cell.field, theirs.cell.field)
    and have_one_keeper(ours, read, theirs, written)
    and (every at, key in ours.keys {
      if at < theirs.keys.size {
        are_shown_same(key, theirs.keys[at]) or are_tied_alike(key, read, theirs.keys[at], written)
      } else {
        is_fixed_by(key, read)
      }
    })
    and (every at, key in theirs.keys { at < ours.keys.size or is_fixed_by(key, written) })
}

spec fn have_one_keeper(ours: Lock, read: Cell, theirs: Lock, written: Cell) -> Bool {
  if ours.keeper is some(a) and theirs.keeper is some(b) and are_shown_same(a, b) { return true }
  if is_only_one_beside(ours, read, theirs, written) { return false }

  match (ours.keeper, theirs.keeper) {
    (some(a), some(b)) if tie_to(a, read) is not none and tie_to(b, written) is not none =>
      are_tied_alike(a, read, b, written)
    (some(a), some(b)) => can_meet(a, read, b.identity is :presumed(_))
      and can_meet(b, written, a.identity is :presumed(_))
      and not are_two(a.identity, b.identity)

    // A lock that's passed in is matched by its name.
    (some(a), none) => can_meet(a, read, true)
    (none, some(b)) => can_meet(b, written, true)
    (none, none) => true
  }
}

// An object that varies can only be one that nothing picks, and only if it goes with the data.
spec fn can_meet(keeper: Pick, data: Cell, is_other_presumed: Bool) -> Bool {
  keeper.identity is not :varying or (is_other_presumed and tie_to(keeper, data) is not none)
}

// Whether one task holds the lock of the object with the field, and the other another object's.
pub spec fn is_only_one_beside(ours: Lock, read: Cell, theirs: Lock, written: Cell) -> Bool {
  [ours.cell.holder, read.holder, theirs.cell.holder, written.holder].all(id => id is not none)
    and (ours.cell.holder == read.holder) != (theirs.cell.holder == written.holder)
}

pub spec fn tie_to(pick: Pick, data: Cell) -> Tie? {
  data.ties.first_where(tie => tie.0 == pick.id)?.1
}

pub spec fn are_shown_same(a: Pick, b: Pick) -> Bool {
  a.identity is :shown(_) and a.identity == b.identity
}

// parcel.id goes with parcel.id and with an id that was passed in, but not with parcel.zone.
spec fn are_tied_alike(a: Pick, read: Cell, b: Pick, written: Cell) -> Bool {
  tie_to(a, read) is some(ours)
    and tie_to(b, written) is some(theirs)
    and ours.labels == theirs.labels
    and not (ours.attribute is some(name) and theirs.attribute is some(other) and name != other)
}

spec fn is_fixed_by(key: Pick, data: Cell) -> Bool {
  key.identity is :shown(_) or tie_to(key, data) is not none
}

// Whether both picks are one thing, or follow from the data in just the same way.
pub spec fn are_picked_alike(a: Pick, read: Cell, b: Pick, written: Cell) -> Bool {
  are_shown_same(a, b) or (tie_to(a, read) is not none and tie_to(a, read) == tie_to(b, written))
}

// Whether the lock's object or a key can change from run to run while the data stays the same.
pub spec fn is_picked_by_chance(lock: Lock, data: Cell) -> Bool {
  (lock.keeper is some(keeper) and keeper.identity is :varying and tie_to(keeper, data) is none)
    or any key in lock.keys { key.identity is :varying and tie_to(key, data) is none }
}

// Whether `hold` has all that the rule above looks at in a lock and its data.
pub spec fn is_hold_of(hold: Hold, lock: Lock, data: Cell) -> Bool {
  hold.field == lock.cell.field
    and hold.is_beside == lock.cell.shares_holder(data)
    and (if lock.keeper is some(pick) {
      is_choice_of(hold.keeper, pick, data)
    } else {
      hold.keeper == no_choice()
    })
    and hold.keys.size == lock.keys.size
    and every at, key in lock.keys { is_choice_of(hold.keys[at], key, data) }
}

spec fn is_choice_of(choice: Choice, pick: Pick, data: Cell) -> Bool {
  choice.identity == pick.identity and choice.tie == tie_to(pick, data)
}

// Two locks that bear on their data in the same way keep out the same readers.
pub proof fn like_holds_protect_alike(
  hold: Hold,
  a: Lock,
  a_data: Cell,
  b: Lock,
  b_data: Cell,
  ours: Lock,
  read: Cell,
) {
  require is_hold_of(hold, a, a_data), is_hold_of(hold, b, b_data)
  claim are_one_lock(ours, read, a, a_data) == are_one_lock(ours, read, b, b_data)
}
