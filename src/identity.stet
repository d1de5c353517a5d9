// Names for objects that mean the same in every task, as far as the code shows them.
import ./project { ScopeId }

pub type Identity =
  | shown(Name)     // the code shows that it's always this one
  | presumed(Name)  // nothing picks it, so it's taken to be always the same
  | varying         // another run may get another

pub type Name = List<Link>  // north.till is north, and then till

pub data Link { text: Text, bond: Bond }

pub type Bond =
  | made(ScopeId)  // the object was made for this place, by this scope
  | part           // it's taken to differ from what's beside it
  | alias          // it may be any other object

pub fn Identity.name(self) -> Name? {
  if self is :shown(name) | :presumed(name) { name } else { none }
}

pub fn Identity.then(self, take link: Link) -> Identity {
  match self {
    :shown(name) => :shown(name + [link])
    :presumed(name) => :presumed(name + [link])
    :varying => :varying
  }
}

// The identity of what may be any of these.
pub fn any_of(options: [Identity]) -> Identity {
  if options is [first, ..] and options.all(option => option == first) { first } else { :varying }
}

// Whether the code shows that these are two objects.
pub fn Identity.is_apart_from(self, other: Identity) -> Bool {
  ours = @name() else return false
  theirs = other.name() else return false
  for back in 1..=min(ours.size, theirs.size) {
    (a, b) = (ours[ours.size - back], theirs[theirs.size - back])
    if a.bond is :alias or b.bond is :alias { return false }

    // What was passed in may be kept under another name elsewhere, but not beside itself.
    are_own =
      (a.bond is :made(_) or back == ours.size) and (b.bond is :made(_) or back == theirs.size)
    if a.text != b.text or (a.bond is :made(_) and b.bond is :made(_) and a != b) {
      return are_own or ours[..ours.size - back] == theirs[..theirs.size - back]
    }
  }

  false
}
