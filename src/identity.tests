// Reads a name such as "north.till". A link that ends with + was made for its place, one with * was
// made for it by another function, and one with ? is an alias.
fn identity_of(name: Str) -> Identity {
  :shown(name.split('.').map(link => Link {
    text: link.trim_chars(ascii_set("+*?")),
    bond: match link.bytes.last() {
      some('+') => :made(1)
      some('*') => :made(2)
      some('?') => :alias
      else => :part
    },
  }))
}

fn are_told_apart(a: Str, b: Str) -> Bool { identity_of(a).is_apart_from(identity_of(b)) }

test are_told_apart {
  "north+", "south+"                             => true
  "north+", "north+"                             => false
  "shop+", "shop*"                               => true
  "north+", "favorite?"                          => false
  "north+.till+", "south+.till+"                 => true
  "north+.till+.drawer+", "south+.till+.drawer+" => true
  "north+.boss?", "south+.boss?"                 => false
  "favorite?.till+", "south+.till+"              => false
  "depot?.north+", "depot?.south+"               => true
  "depot.north", "depot.south"                   => true
  "depot.north", "office.south"                  => false
  "depot.north", "south+"                        => false
  "depot.north+", "south+"                       => true
  "depot.till", "till"                           => false
}
