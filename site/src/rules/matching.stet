// Works out which of a file's builds or platforms are which of mine.
import unicode
import ./origins { Origin }

pub data Named<Id> { id: Id, name: Text }

// One register's builds, or its platforms.
pub data Roster<Id> { things: List<Named<Id>>, origins: Map<Origin, Id> }

pub type Standing = here | deleted | new

// What one of the file's is in my register. `name` is the file's, and `final_name` is what it would
// be called here.
pub data Match<Id> { id: Id, standing: Standing, name: Text, final_name: Text }

// `matches` goes by the file's ids. `origins` are mine, with all that the file adds to them.
pub data Matching<Id: Key> { matches: Map<Id, Match<Id>>, origins: Map<Origin, Id>, next_id: Int }

// A common origin counts before a name, so two builds that have swapped names are still told apart.
pub fn match_up<Id: Key + Copy + Owned>(
  mine: Roster<Id>,
  file: Roster<Id>,
  first_free: Int,
  make_id: fn(Int) -> Id,
) -> Matching<Id> {
  names = Map.of(mine.things, it => (it.id, it.name))
  known = ids_by_origin(mine, file)
  claimed = Set.of(known.values().filter_map(ids => ids.first_where(id => names.has(id))))
  unclaimed = Map.of(
    mine.things.filter(it => not claimed.has(it.id)),
    it => (unicode.name_key(it.name), it.id),
  )

  var matches = Map<Id, Match<Id>>(), next_id = first_free
  for Named { id, name } in file.things {
    ids = known.get(id) else []
    found = ids.first_where(it => names.has(it))
      else unclaimed.get(unicode.name_key(name))
      else ids.first()
    if found is some(own) {
      standing: Standing = if names.has(own) { :here } else { :deleted }
      matches[id] = Match { id: own, standing, name, final_name: names.get(own) else name }
    } else {
      matches[id] = Match { id: make_id(next_id), standing: :new, name, final_name: name }
      next_id += 1
    }
  }

  Matching { origins: learned(mine, file, matches), matches, next_id }
}

// For each of the file's, those of mine that share an origin with it, deleted or not. There can be
// several, if the file has taken two as one and I haven't. Its oldest origin then comes first.
fn ids_by_origin<Id: Key + Copy + Owned>(mine: Roster<Id>, file: Roster<Id>) -> Map<Id, List<Id>> {
  var known = Map.of(file.things, it => (it.id, List<Id>()))
  for origin, id in file.origins {
    own = mine.origins.get(origin) else continue
    if edit known.get(id) is some(ids) { ids.push(own) }
  }

  known
}

// An origin that leads to something that I still have isn't given to another.
fn learned<Id: Key + Copy + Owned>(
  mine: Roster<Id>,
  file: Roster<Id>,
  matches: Map<Id, Match<Id>>,
) -> Map<Origin, Id> {
  here = Set.of(mine.things.map(it => it.id))
  var origins = copy mine.origins
  for origin, id in file.origins {
    if mine.origins.get(origin) is some(own) and here.has(own) { continue }
    if matches.get(id) is some(found) { origins[origin] = found.id }
  }

  origins
}

pub fn Matching.id_of<Id: Key + Copy>(self, in_file: Id) -> Id {
  @matches.get(in_file)?.id else panic("a register refers only to its own builds and platforms")
}

// Whether the file's is new, or is one that I deleted and that's needed.
pub fn Matching.comes_in<Id: Key + Copy>(self, in_file: Id, needed: Set<Id>) -> Bool {
  @matches.get(in_file) is some(found)
    and (found.standing == :new or found.standing == :deleted and needed.has(found.id))
}

// The file's names for each group of its own that would become one here.
pub fn Matching.clashes<Id: Key + Copy + Owned>(self, needed: Set<Id>) -> List<List<Text>> {
  kept = @matches.values().filter(it => it.standing != :deleted or needed.has(it.id))
  keys = kept.map(it => unicode.name_key(it.final_name))
  var groups = List<List<Text>>()
  for at, one in kept {
    var names = List<Text>()
    for other_at, other in kept {
      are_both_here = one.standing == :here and other.standing == :here
      if one.id == other.id or not are_both_here and keys[at] == keys[other_at] {
        names.push(other.name)
      }
    }

    if names.size > 1 and not groups.has(names) { groups.push(names) }
  }

  groups
}
