// Finds the classes that are linked, directly or through others.
import graph { UnionFind }
import ./catalog { Catalog }

// The `usable` classes, gathered so that each list's are together. A held-out set takes all of a
// bundle or none of it. A class that isn't usable links nothing.
pub fn bundles(usable: [Size], lists: [List<Size>]) -> List<List<Size>> {
  var joined = UnionFind.new()
  is_usable = Set.of(usable)
  for list in lists {
    members = list.filter(class => is_usable.has(class))
    for class in members { _ = joined.union(members[0], class) }
  }

  var by_root = Map<Size, List<Size>>()
  for class in usable { by_root.get_or_insert(joined.find(class), []).push(class) }
  by_root.values()
}

// The same, with each source's classes together too.
pub fn groups(usable: [Size], lists: [List<Size>], catalog: Catalog) -> List<List<Size>> {
  var first_users = List<Size?>.filled(catalog.sources.size, none), links = copy lists
  for class in usable {
    for pile in catalog.classes[class].piles {
      if first_users[pile.source] is some(first) {
        links.push([first, class])
      } else {
        first_users[pile.source] = class
      }
    }
  }

  bundles(usable, links)
}
