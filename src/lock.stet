// A lock that a task holds, and whether another task is sure to hold that very lock.
part lock_rules

import ./field { Field, may_be_one }
import ./identity { Identity, Link, are_two }
import ./task { Cell, ObjectId }

pub data Lock {
  cell: Cell,  // where it's kept
  object: ObjectId = 0,
  keeper: Pick? = none,  // for shop.locks[sku], that's shop
  keys: List<Pick> = [],
  is_second_name: Bool = false,  // whether it's only another name for one that's held
}

pub type PickId = Size  // within one task

// Something that decides which lock a task gets.
pub data Pick { id: PickId, identity: Identity }

// How a pick follows from what picks some data.
pub data Tie {
  attribute: Text? = none,      // the id of parcel.id
  labels: List<Identity> = [],  // the "stock" of ("stock", sku)
}

// A lock as it bears on one piece of data, in terms that mean the same in every task.
pub data Hold { field: Field, is_beside: Bool?, keeper: Choice, keys: List<Choice> }
pub data Choice { identity: Identity, tie: Tie? }

pub fn Lock.over(self, data: Cell) -> Hold {
  claim is_hold_of(result, self, data)

  Hold {
    field: @cell.field,
    is_beside: @cell.shares_holder(data),
    keeper: @keeper.map(pick => pick.over(data)) else no_choice(),
    keys: @keys.map(pick => pick.over(data)),
  }
}

fn Pick.over(self, data: Cell) -> Choice {
  Choice { identity: @identity, tie: data.ties.first_where(tie => tie.0 == @id)?.1 }
}

// A lock that's passed in doesn't show what picked it.
fn no_choice() -> Choice {
  Choice { identity: :presumed([Link { text: "", bond: :alias }]), tie: none }
}

// Whether this lock, held over a read of `read`, is the one that's held over a write of `written`.
pub fn Lock.is_same(self, read: Cell, other: Lock, written: Cell) -> Bool {
  claim result == are_one_lock(self, read, other, written)

  (ours, theirs) = (@over(read), other.over(written))
  prove ours.has_same_keeper(theirs) == have_one_keeper(self, read, other, written)
  prove every at, key in @keys {
    ours.keys[at].identity == key.identity and ours.keys[at].tie == tie_to(key, read)
  }

  prove every at, key in other.keys {
    theirs.keys[at].identity == key.identity and theirs.keys[at].tie == tie_to(key, written)
  }

  ours.is_same(theirs)
}

// Whether two tasks that touch the same data get the same lock.
fn Hold.is_same(self, other: Hold) -> Bool {
  // **Not picked by something else.** Nothing that picks either lock can change from run to run
  // while the data stays the same.
  claim if result {
    not @keeper.is_loose()
      and not other.keeper.is_loose()
      and (every key in @keys { not key.is_loose() })
      and (every key in other.keys { not key.is_loose() })
  }

  // **Not two objects' locks,** unless the data goes with the object for both tasks.
  claim if result and (@keeper.tie is none or other.keeper.tie is none) {
    not are_two(@keeper.identity, other.keeper.identity)
  }

  // **One lock protects any data,** if the code shows that both tasks get it.
  claim if may_be_one(@field, other.field)
      and @keeper.identity is :shown(_)
      and @keeper.identity == other.keeper.identity
      and @keys.size == other.keys.size
      and (every at in 0..@keys.size {
        @keys[at].identity is :shown(_) and @keys[at].identity == other.keys[at].identity
      }) {
    result
  }

  @field.may_be(other.field) and @has_same_keeper(other) and have_same_keys(@keys, other.keys)
}

spec fn Choice.is_loose(self) -> Bool { @identity is :varying and @tie is none }

fn Hold.has_same_keeper(self, other: Hold) -> Bool {
  (ours, theirs) = (@keeper, other.keeper)
  if ours.is_shown_to_be(theirs) { return true }

  // Holding this account's lock doesn't exclude a task that writes to it while holding another's.
  if @is_beside is some(a) and other.is_beside is some(b) and a != b { return false }
  if ours.tie is not none and theirs.tie is not none { return ours.goes_with(theirs) }

  if ours.identity is :varying {
    return ours.tie is not none and theirs.identity is :presumed(_)
  }

  if theirs.identity is :varying {
    return theirs.tie is not none and ours.identity is :presumed(_)
  }

  not ours.identity.is_apart_from(theirs.identity)
}

fn have_same_keys(ours: [Choice], theirs: [Choice]) -> Bool {
  common = min(ours.size, theirs.size)
  for at in 0..common {
    if not ours[at].is_shown_to_be(theirs[at]) and not ours[at].goes_with(theirs[at]) {
      return false
    }
  }

  ours[common..].all(key => key.is_settled()) and theirs[common..].all(key => key.is_settled())
}

fn Choice.is_settled(self) -> Bool { @tie is not none or @identity is :shown(_) }

fn Choice.is_shown_to_be(self, other: Choice) -> Bool {
  @identity is :shown(_) and @identity == other.identity
}

// Whether the same data leads both tasks to the same thing.
fn Choice.goes_with(self, other: Choice) -> Bool {
  (some(ours), some(theirs)) = (@tie, other.tie) else return false
  ours.labels == theirs.labels
    and (ours.attribute is none or theirs.attribute is none or ours.attribute == theirs.attribute)
}
