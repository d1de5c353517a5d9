// Names for objects that mean the same in every task, as far as the code shows them.
import ./project { ScopeId }

pub type Identity =
  | shown(Name)     // the code shows that it's always this one
  | presumed(Name)  // nothing picks it, so it's taken to be always the same
  | varying         // another run may get another

pub type Name = List<Link>  // north.till is north, and then till

pub data Link { text: Text, bond: Bond }

pub type Bond =
  | made(ScopeId)  // the object was made for this place, by this scope
  | part           // it's taken to differ from what's beside it
  | alias          // it may be any other object

pub fn Identity.name(self) -> Name? {
  if self is :shown(name) | :presumed(name) { name } else { none }
}

pub fn Identity.then(self, take link: Link) -> Identity {
  match self {
    :shown(name) => :shown(name + [link])
    :presumed(name) => :presumed(name + [link])
    :varying => :varying
  }
}

// The identity of what may be any of these.
pub fn any_of(options: [Identity]) -> Identity {
  if options is [first, ..] and options.all(option => option == first) { first } else { :varying }
}

// Whether the code shows that these are two objects.
pub fn Identity.is_apart_from(self, other: Identity) -> Bool {
  claim result == are_two(self, other)

  ours = @name() else return false
  theirs = other.name() else return false
  for back in 1..=min(ours.size, theirs.size) {
    (a, b) = (ours[ours.size - back], theirs[theirs.size - back])
    if a.bond is :alias or b.bond is :alias { return false }

    // What was passed in may be kept under another name elsewhere, but not beside itself.
    are_own =
      (a.bond is :made(_) or back == ours.size) and (b.bond is :made(_) or back == theirs.size)
    if a.text != b.text or (a.bond is :made(_) and b.bond is :made(_) and a != b) {
      return are_own or ours[..ours.size - back] == theirs[..theirs.size - back]
    }
  }

  false
}

// The rule for claims, which calls none of the code that it judges. Two objects are told apart if
// the same links lead to them from two things that are told apart.
pub spec fn are_two(a: Identity, b: Identity) -> Bool {
  a is :shown(ours) | :presumed(ours)
    and b is :shown(theirs) | :presumed(theirs)
    and any common in 0..min(ours.size, theirs.size) {
      end_alike(ours, theirs, common)
        and are_two_at(ours, ours.size - common - 1, theirs, theirs.size - common - 1)
    }
}

// Whether the last `count` links are the same, and none of them is an alias.
spec fn end_alike(ours: [Link], theirs: [Link], count: Int) -> Bool {
  count <= min(ours.size, theirs.size) and every back in 1..count + 1 {
    is_same_link(ours[ours.size - back], theirs[theirs.size - back])
  }
}

spec fn is_same_link(a: Link, b: Link) -> Bool {
  match (a.bond, b.bond) {
    (:alias, _) | (_, :alias) => false
    (:made(_), :made(_)) => a == b
    else => a.text == b.text
  }
}

// Two links differ if each is new or a root, or if they're side by side in one object.
spec fn are_two_at(ours: [Link], i: Int, theirs: [Link], j: Int) -> Bool {
  0 <= i < ours.size
    and 0 <= j < theirs.size
    and ours[i].bond is not :alias
    and theirs[j].bond is not :alias
    and not is_same_link(ours[i], theirs[j])
    and (((i == 0 or ours[i].bond is :made(_)) and (j == 0 or theirs[j].bond is :made(_)))
      or ours[..i] == theirs[..j])
}

// Telling an object from itself, or from what may be it, would report correct locking.
pub proof fn one_object_is_never_two(a: Identity, b: Identity) {
  claim not a.is_apart_from(a)
  claim a.is_apart_from(b) == b.is_apart_from(a)
  claim not a.is_apart_from(:varying)
  claim if a.name() is some([.., last]) and last.bond is :alias { not a.is_apart_from(b) }
}

// Taking two objects for one would let the lock of each pass for the other's.
pub proof fn separately_made_are_two(a: Identity, b: Identity) {
  claim if a.name() is some([.., ours])
      and b.name() is some([.., theirs])
      and ours.bond is :made(_)
      and theirs.bond is :made(_)
      and ours != theirs {
    a.is_apart_from(b)
  }
}
