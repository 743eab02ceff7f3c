// Counts how often each item, class and list of confusable classes is in some episodes.
import ./catalog { Catalog }
import ./collection { labels_in }
import ./trial { Episode }
import ./usage { Uses }

pub spec fn times_shown(at: Int, episodes: [Episode]) -> Int {
  episodes.sum(episode => episode.times_shown(at))
}

pub spec fn times_asked(at: Int, episodes: [Episode]) -> Int {
  episodes.sum(episode => episode.times_asked(at))
}

pub spec fn times_drawn(label: Str, episodes: [Episode]) -> Int {
  episodes.sum(episode => episode.classes.count(part => part.label == label))
}

// The number of episodes that have at least two of a list's classes.
pub spec fn times_met(list: [Text], episodes: [Episode]) -> Int {
  episodes.count(episode => episode.classes.count(part => list.has(part.label)) >= 2)
}

pub fn count_uses(episodes: [Episode], item_count: Size) -> List<Uses> {
  claim result.size == item_count
  claim every at, uses in result {
    uses.examples == times_shown(at, episodes) and uses.questions == times_asked(at, episodes)
  }

  var items = List.filled(item_count, Uses {})
  for episode in episodes { add_uses(edit items, episode) }

  items
}

fn add_uses(edit items: [Uses], episode: Episode) {
  claim every at, uses in items {
    uses.examples == (old items)[at].examples + episode.times_shown(at)
      and uses.questions == (old items)[at].questions + episode.times_asked(at)
  }

  for done, part in episode.classes {
    invariant every at, uses in items {
      uses.examples
        == (old items)[at].examples
          + episode.classes[..done].sum(each => each.examples.count(shown => shown == at))
    }

    invariant every at, uses in items {
      uses.questions
        == (old items)[at].questions
          + episode.classes[..done].sum(each => each.questions.count(asked => asked == at))
    }

    for at in part.examples { items[at].examples += 1 }
    for at in part.questions { items[at].questions += 1 }
  }
}

pub fn count_trials(episodes: [Episode], catalog: Catalog) -> List<Size> {
  claim result == labels_in(catalog.items).map(label => times_drawn(label, episodes))

  var trials = List.filled(catalog.classes.size, Size(0))
  for done, episode in episodes {
    invariant every id, label in labels_in(catalog.items) {
      trials[id] == times_drawn(label, episodes[..done])
    }

    for at, part in episode.classes {
      invariant every id, label in labels_in(catalog.items) {
        trials[id]
          == times_drawn(label, episodes[..done])
            + episode.classes[..at].count(each => each.label == label)
      }

      trials[catalog.class_by_label[part.label]] += 1
    }
  }

  trials
}

// A hub is a class that's in many lists. Going through those for each of its episodes would take
// too long, so it's done once for all the episodes that have the same hubs.
pub fn count_meetings(episodes: [Episode], lists: [List<Text>]) -> List<Size> {
  claim result == lists.map(list => times_met(list, episodes))

  // Only this many classes can each be in more lists than this, so hubs are few.
  many = lists.sum(list => list.size).isqrt()
  index = index_lists(lists)
  prove every id, list in lists {
    indexed_meetings(id, episodes, index) == times_met(list, episodes)
  }

  groups = group_by_hubs(episodes, many, index).entry_list()
  var meetings = List.filled(lists.size, Size(0))
  for done, group in groups {
    invariant every id in 0..lists.size {
      meetings[id] == groups[..done].sum(each => group_meetings(id, each.key, each.value, index))
    }

    add_meetings(edit meetings, group.key, group.value, index)
  }

  meetings
}

// These two count the episodes that have two of a list's classes, before and after they're grouped.
spec fn indexed_meetings(id: Int, episodes: [Episode], index: ListIndex) -> Int {
  episodes.count(episode => episode.classes.count(part => is_in_list(part.label, id, index)) >= 2)
}

spec fn group_meetings(id: Int, hubs: [Text], others: [List<Text>], index: ListIndex) -> Int {
  others.count(labels => members(id, hubs, index) + members(id, labels, index) >= 2)
}

// For each choice of hubs, the other listed classes of each episode that has just those hubs.
fn group_by_hubs(
  episodes: [Episode],
  many: Int,
  index: ListIndex,
) -> Map<List<Text>, List<List<Text>>> {
  claim every id: Size {
    result.entry_list().sum(each => group_meetings(id, each.key, each.value, index))
      == indexed_meetings(id, episodes, index)
  }

  var groups = Map<List<Text>, List<List<Text>>>()
  for done, episode in episodes {
    invariant every id: Size {
      groups.entry_list().sum(each => group_meetings(id, each.key, each.value, index))
        == indexed_meetings(id, episodes[..done], index)
    }

    (hubs, others) = hubs_and_others(episode, many, index)
    groups.get_or_insert(hubs, []).push(others)
  }

  groups
}

// The sorted labels of an episode's classes that are in more than `many` lists, and those of its
// other classes that are in any.
fn hubs_and_others(episode: Episode, many: Int, index: ListIndex) -> (List<Text>, List<Text>) {
  claim every id: Size {
    members(id, result.0, index) + members(id, result.1, index)
      == episode.classes.count(part => is_in_list(part.label, id, index))
  }

  var hubs = List<Text>(), others = List<Text>()
  for at, part in episode.classes {
    invariant every id: Size {
      members(id, hubs, index) + members(id, others, index)
        == episode.classes[..at].count(each => is_in_list(each.label, id, index))
    }

    ids = index.get(part.label) else continue
    if ids.size > many { hubs.push(part.label) } else { others.push(part.label) }
  }

  hubs.sort()
  (hubs, others)
}

// Counts the meetings in episodes that each have all of `hubs`, and one list of `others`.
fn add_meetings(edit meetings: [Size], hubs: [Text], others: [List<Text>], index: ListIndex) {
  claim every id, count in meetings {
    count == (old meetings)[id] + group_meetings(id, hubs, others, index)
  }

  common = classes_by_list(hubs, index)
  for done, labels in others {
    invariant every id, count in meetings {
      if members(id, hubs, index) >= 2 {
        count == (old meetings)[id]
      } else {
        count == (old meetings)[id] + group_meetings(id, hubs, others[..done], index)
      }
    }

    present = classes_by_list(labels, index)
    spec before = meetings
    for id, count in present {
      invariant every other, sum in meetings {
        sum
          == before[other] + Int(
            not _rest.has(other)
              and members(other, hubs, index) < 2
              and members(other, hubs, index) + members(other, labels, index) >= 2
          )
      }

      given = common.get(id) else 0
      if given < 2 and given + count >= 2 { meetings[id] += 1 }
    }
  }

  // These lists have two of the hubs, so they were met in every episode.
  spec before = meetings
  for id, count in common {
    invariant every other, sum in meetings {
      sum
        == before[other]
          + if members(other, hubs, index) >= 2 and not _rest.has(other) { others.size } else { 0 }
    }

    if count >= 2 { meetings[id] += others.size }
  }
}

// The positions of the lists that have each label.
type ListIndex = Map<Text, Set<Size>>

spec fn is_in_list(label: Str, id: Int, index: ListIndex) -> Bool {
  index.get(label) is some(ids) and ids.has(id)
}

// How many of these classes are in a list.
spec fn members(id: Int, labels: [Text], index: ListIndex) -> Int {
  labels.count(label => is_in_list(label, id, index))
}

fn index_lists(lists: [List<Text>]) -> ListIndex {
  claim every label: Text {
    every id, list in lists { is_in_list(label, id, result) == list.has(label) }
  }

  var index: ListIndex = Map()
  for id, list in lists {
    invariant every name: Text {
      every other in 0..lists.size {
        is_in_list(name, other, index) == (other < id and lists[other].has(name))
      }
    }

    spec before = index
    for at, label in list {
      invariant every name: Text {
        every other in 0..lists.size {
          is_in_list(name, other, index)
            == (is_in_list(name, other, before) or (other == id and list[..at].has(name)))
        }
      }

      _ = index.get_or_insert(label, Set()).add(id)
    }
  }

  index
}

// How many of these classes are in each list that has any.
fn classes_by_list(labels: [Text], index: ListIndex) -> Map<Size, Int> {
  claim every id: Size { (result.get(id) else 0) == members(id, labels, index) }

  var present = Map<Size, Int>()
  for at, label in labels {
    invariant every id: Size { (present.get(id) else 0) == members(id, labels[..at], index) }

    ids = index.get(label) else continue
    spec before = present
    for id in ids {
      invariant every other: Size {
        (present.get(other) else 0)
          == (before.get(other) else 0) + Int(ids.has(other) and not _rest.has(other))
      }

      present.increment(id)
    }
  }

  present
}
