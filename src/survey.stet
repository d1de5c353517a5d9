// What the code shows about how the objects of each class are made.
import ./kinds { Kinds }
import ./objects { Objects }
import ./project { ScopeId }
import ./task { ObjectId }

pub data Survey {
  several: Set<ScopeId> = Set(),         // the classes that one function makes several objects of
  common: Set<(ScopeId, Text)> = Set(),  // the attributes in which two are given the same thing
  varied: Set<(ScopeId, Text)> = Set(),  // and those in which two are given different things
}

// A new object's attribute, and what it was set to.
pub data Setting { owner: ObjectId, name: Text, value: ObjectId }

pub fn Survey.of(kinds: Kinds, objects: Objects, settings: [Setting]) -> Survey {
  var survey = Survey {}, seen = Set<(ScopeId, ScopeId)>()
  for id in 0..objects.count() {
    :made(maker, _) = objects.origin(id) else continue
    for class in classes_of(kinds, objects, id) {
      if not seen.add((maker, class)) or objects.is_repeated(id) { survey.several.add(class) }
    }
  }

  var first_owners = Map<(ScopeId, Text, ObjectId), ObjectId>()
  var first_values = Map<(ScopeId, Text), ObjectId>()
  for Setting { owner, name, value } in settings {
    if objects.origin(value) is :literal(_) or not objects.is_single(value) { continue }
    for class in classes_of(kinds, objects, owner) {
      first = first_owners.get_or_insert((class, name, value), owner)
      if first != owner or objects.is_repeated(owner) { survey.common.add((class, name)) }
      if first_values.get_or_insert((class, name), value) != value {
        survey.varied.add((class, name))
      }
    }
  }

  survey
}

pub fn Survey.add(edit self, other: Survey) {
  @several.add_all(other.several)
  @common.add_all(other.common)
  @varied.add_all(other.varied)
}

fn classes_of(kinds: Kinds, objects: Objects, id: ObjectId) -> List<ScopeId> {
  if objects.get(id).kind is :instance(class) { kinds.lineage(class) } else { [] }
}
