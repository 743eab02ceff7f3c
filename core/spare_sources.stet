// Hands out the sources that no set needs to fill its classes.
import random { Rng }
import ./catalog { Catalog }

// Gives each source that has no owner to one of the sets whose classes have it. That's the one
// that's furthest below its share of all the sets' sources, which goes by its number of classes.
pub fn hand_out(
  edit owners: [Size?],
  sets: [Size?],
  set_count: Size,
  catalog: Catalog,
  edit rng: Rng,
) {
  var class_counts = List.filled(set_count, 0)
  var claimants = List.filled(owners.size, List<Size>())
  for class, placed in sets {
    set = placed else continue
    class_counts[set] += 1
    for pile in catalog.classes[class].piles { _ = claimants[pile.source].push_unique(set) }
  }

  // A set's shortfall is in sources, times the number of classes in all the sets.
  all_classes = class_counts.sum()
  all_sources = claimants.count(each => not each.is_empty())
  var shortfalls = class_counts.map(count => count * all_sources), contested = List<Size>()
  for source, own in claimants {
    if own is [only] { owners[source] = only }
    if owners[source] is some(owner) {
      shortfalls[owner] -= all_classes
    } else if not own.is_empty() {
      contested.push(source)
    }
  }

  rng.shuffle(edit contested)
  for source in contested {
    owner = claimants[source].max_by(set => shortfalls[set]) else panic("it has claimants")
    owners[source] = owner
    shortfalls[owner] -= all_classes
  }
}
