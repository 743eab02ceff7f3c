// Counts each confusable list's meetings, which are the episodes that have two of its classes.
import ./trial { Episode }

// The number of episodes that have at least two of a list's classes.
pub spec fn times_met(list: [Text], episodes: [Episode]) -> Int {
  episodes.count(episode => episode.classes.count(part => list.has(part.label)) >= 2)
}

// The positions of the lists that have each label.
type ListIndex = Map<Text, Set<Size>>

spec fn is_in_list(label: Str, id: Int, index: ListIndex) -> Bool {
  index.get(label) is some(ids) and ids.has(id)
}

// How many of these classes are in a list.
spec fn classes_in(id: Int, labels: [Text], index: ListIndex) -> Int {
  labels.count(label => is_in_list(label, id, index))
}

fn index_lists(lists: [List<Text>]) -> ListIndex {
  claim every label: Text {
    every id, list in lists { is_in_list(label, id, result) == list.has(label) }
  }

  var index: ListIndex = Map()
  for id, list in lists {
    invariant every name: Text {
      every other in 0..lists.size {
        is_in_list(name, other, index) == (other < id and lists[other].has(name))
      }
    }

    spec before = index
    for at, label in list {
      invariant every name: Text {
        every other in 0..lists.size {
          is_in_list(name, other, index)
            == (is_in_list(name, other, before) or (other == id and list[..at].has(name)))
        }
      }

      _ = index.get_or_insert(label, Set()).add(id)
    }
  }

  index
}

// How many of these classes are in each list that has any.
fn classes_by_list(labels: [Text], index: ListIndex) -> Map<Size, Int> {
  claim every id: Size { (result.get(id) else 0) == classes_in(id, labels, index) }

  var counts = Map<Size, Int>()
  for at, label in labels {
    invariant every id: Size {
      (counts.get(id) else 0) == classes_in(id, labels[..at], index)
    }

    ids = index.get(label) else continue
    spec before = counts
    for id in ids {
      invariant every other: Size {
        (counts.get(other) else 0)
          == (before.get(other) else 0) + Int(ids.has(other) and not _rest.has(other))
      }

      counts.increment(id)
    }
  }

  counts
}

// A hub is a class that's in many lists, and any other listed class is a spoke. Going through a
// hub's lists for each of its episodes would take too long, so it's done once for each batch of
// episodes that have the same hubs.
pub fn count_meetings(episodes: [Episode], lists: [List<Text>]) -> List<Size> {
  claim result == lists.map(list => times_met(list, episodes))

  // Only this many classes can each be in more lists than this, so hubs are few.
  hub_threshold = lists.sum(list => list.size).isqrt()
  index = index_lists(lists)
  prove every id, list in lists {
    indexed_meetings(id, episodes, index) == times_met(list, episodes)
  }

  batches = batches_by_hubs(episodes, hub_threshold, index).entry_list()
  var meetings = List.filled(lists.size, Size(0))
  for done, batch in batches {
    invariant every id in 0..lists.size {
      meetings[id] == batches[..done].sum(each => batch_meetings(id, each.key, each.value, index))
    }

    add_meetings(edit meetings, batch.key, batch.value, index)
  }

  meetings
}

// The spokes of each of some episodes that have the same hubs.
type Batch = List<List<Text>>

// These two count a list's meetings, before and after the episodes are put in batches.
spec fn indexed_meetings(id: Int, episodes: [Episode], index: ListIndex) -> Int {
  episodes.count(episode => episode.classes.count(part => is_in_list(part.label, id, index)) >= 2)
}

spec fn batch_meetings(id: Int, hubs: [Text], batch: Batch, index: ListIndex) -> Int {
  batch.count(spokes => classes_in(id, hubs, index) + classes_in(id, spokes, index) >= 2)
}

// The batch of episodes that have each choice of hubs.
fn batches_by_hubs(
  episodes: [Episode],
  hub_threshold: Int,
  index: ListIndex,
) -> Map<List<Text>, Batch> {
  claim every id: Size {
    result.entry_list().sum(each => batch_meetings(id, each.key, each.value, index))
      == indexed_meetings(id, episodes, index)
  }

  var batches = Map<List<Text>, Batch>()
  for done, episode in episodes {
    invariant every id: Size {
      batches.entry_list().sum(each => batch_meetings(id, each.key, each.value, index))
        == indexed_meetings(id, episodes[..done], index)
    }

    (hubs, spokes) = hubs_and_spokes(episode, hub_threshold, index)
    batches.get_or_insert(hubs, []).push(spokes)
  }

  batches
}

// The labels of an episode's hubs, which are sorted, and of its spokes.
fn hubs_and_spokes(
  episode: Episode,
  hub_threshold: Int,
  index: ListIndex,
) -> (List<Text>, List<Text>) {
  claim every id: Size {
    classes_in(id, result.0, index) + classes_in(id, result.1, index)
      == episode.classes.count(part => is_in_list(part.label, id, index))
  }

  var hubs = List<Text>(), spokes = List<Text>()
  for at, part in episode.classes {
    invariant every id: Size {
      classes_in(id, hubs, index) + classes_in(id, spokes, index)
        == episode.classes[..at].count(each => is_in_list(each.label, id, index))
    }

    ids = index.get(part.label) else continue
    if ids.size > hub_threshold { hubs.push(part.label) } else { spokes.push(part.label) }
  }

  hubs.sort()
  (hubs, spokes)
}

// Counts the meetings in a batch of episodes that have these hubs.
fn add_meetings(edit meetings: [Size], hubs: [Text], batch: Batch, index: ListIndex) {
  claim every id, count in meetings {
    count == (old meetings)[id] + batch_meetings(id, hubs, batch, index)
  }

  hubs_by_list = classes_by_list(hubs, index)
  for done, spokes in batch {
    invariant every id, count in meetings {
      if classes_in(id, hubs, index) >= 2 {
        count == (old meetings)[id]
      } else {
        count == (old meetings)[id] + batch_meetings(id, hubs, batch[..done], index)
      }
    }

    spokes_by_list = classes_by_list(spokes, index)
    spec before = meetings
    for id, count in spokes_by_list {
      invariant every other, sum in meetings {
        sum
          == before[other] + Int(
            not _rest.has(other)
              and classes_in(other, hubs, index) < 2
              and classes_in(other, hubs, index) + classes_in(other, spokes, index) >= 2
          )
      }

      hub_count = hubs_by_list.get(id) else 0
      if hub_count < 2 and hub_count + count >= 2 { meetings[id] += 1 }
    }
  }

  // These lists have two of the hubs, so they were met in every episode.
  spec before = meetings
  for id, count in hubs_by_list {
    invariant every other, sum in meetings {
      sum
        == before[other]
          + if classes_in(other, hubs, index) >= 2 and not _rest.has(other) {
            batch.size
          } else {
            0
          }
    }

    if count >= 2 { meetings[id] += batch.size }
  }
}
