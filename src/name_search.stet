// Finds people in the shared tree by how their names sound.
import ./names { Name }
import ./search_keys
import ./tree { PersonId, SoundKey, Tree }

// The first `count` people with an id above `after` whom a search for `name` finds, in order.
pub fn find_people(tree: Tree, name: Name, after: PersonId, count: Size) -> List<PersonId> {
  // Someone whose keys were cut short may lack the rarest word's, so any word leads to them.
  rarest = search_keys.rarest_of(name, key => tree.people.count_by(it => it.sound, (key, false)))
  keys =
    rarest.map<SoundKey>(key => (key, false)) + search_keys.all_of(name).map(key => (key, true))

  var found = List<PersonId>(), waiting = keys.filter_map(key => next_with(tree, key, after))
  while found.size < count and waiting.map(it => it.id).min() is some(id) {
    if name.finds(tree.person(id).names_for_search()) { found.push(id) }
    waiting = waiting.filter_map(it => if it.id > id { it } else { next_with(tree, it.key, id) })
  }

  found
}

data Next { key: SoundKey, id: PersonId }

fn next_with(tree: Tree, key: SoundKey, after: PersonId) -> Next? {
  row = try tree.people.all_with_key(it => it.sound, key).after(after).first()
  Next { key, id: row.key() }
}
