// Counts how often each item, class and list of confusable classes is in some episodes.
import ./catalog { Catalog }
import ./collection { labels_in }
import ./trial { Episode }
import ./usage { Uses }

pub spec fn times_shown(at: Int, episodes: [Episode]) -> Int {
  episodes.sum(episode => episode.times_shown(at))
}

pub spec fn times_asked(at: Int, episodes: [Episode]) -> Int {
  episodes.sum(episode => episode.times_asked(at))
}

pub spec fn times_drawn(label: Str, episodes: [Episode]) -> Int {
  episodes.sum(episode => episode.classes.count(part => part.label == label))
}

// The number of episodes that have at least two of a list's classes.
pub spec fn times_met(list: [Text], episodes: [Episode]) -> Int {
  episodes.count(episode => episode.classes.count(part => list.has(part.label)) >= 2)
}

pub fn count_uses(episodes: [Episode], item_count: Size) -> List<Uses> {
  claim result.size == item_count
  claim every at, uses in result {
    uses.examples == times_shown(at, episodes) and uses.questions == times_asked(at, episodes)
  }

  var items = List.filled(item_count, Uses {})
  for episode in episodes { add_uses(edit items, episode) }

  items
}

fn add_uses(edit items: [Uses], episode: Episode) {
  claim every at, uses in items {
    uses.examples == (old items)[at].examples + episode.times_shown(at)
      and uses.questions == (old items)[at].questions + episode.times_asked(at)
  }

  for done, part in episode.classes {
    invariant every at, uses in items {
      uses.examples
        == (old items)[at].examples
          + episode.classes[..done].sum(each => each.examples.count(shown => shown == at))
    }

    invariant every at, uses in items {
      uses.questions
        == (old items)[at].questions
          + episode.classes[..done].sum(each => each.questions.count(asked => asked == at))
    }

    for at in part.examples { items[at].examples += 1 }
    for at in part.questions { items[at].questions += 1 }
  }
}

pub fn count_trials(episodes: [Episode], catalog: Catalog) -> List<Size> {
  claim result == labels_in(catalog.items).map(label => times_drawn(label, episodes))

  var trials = List.filled(catalog.classes.size, Size(0))
  for done, episode in episodes {
    invariant every id, label in labels_in(catalog.items) {
      trials[id] == times_drawn(label, episodes[..done])
    }

    for at, part in episode.classes {
      invariant every id, label in labels_in(catalog.items) {
        trials[id]
          == times_drawn(label, episodes[..done])
            + episode.classes[..at].count(each => each.label == label)
      }

      trials[catalog.class_by_label[part.label]] += 1
    }
  }

  trials
}

pub fn count_meetings(episodes: [Episode], lists: [List<Text>]) -> List<Size> {
  claim result == lists.map(list => times_met(list, episodes))

  index = index_lists(lists)
  var meetings = List.filled(lists.size, Size(0))
  for done, episode in episodes {
    invariant every id, list in lists { meetings[id] == times_met(list, episodes[..done]) }

    present = classes_by_list(episode, index)
    prove every id, list in lists {
      (present.get(id) else 0) == episode.classes.count(part => list.has(part.label))
    }

    spec before = meetings
    for id, count in present {
      invariant every other in 0..lists.size {
        meetings[other]
          == before[other] + Int((present.get(other) else 0) >= 2 and not _rest.has(other))
      }

      if count >= 2 { meetings[id] += 1 }
    }
  }

  meetings
}

// The positions of the lists that have each label.
type ListIndex = Map<Text, Set<Size>>

spec fn is_in_list(label: Str, id: Int, index: ListIndex) -> Bool {
  index.get(label) is some(ids) and ids.has(id)
}

fn index_lists(lists: [List<Text>]) -> ListIndex {
  claim every label: Text {
    every id, list in lists { is_in_list(label, id, result) == list.has(label) }
  }

  var index: ListIndex = Map()
  for id, list in lists {
    invariant every name: Text {
      every other in 0..lists.size {
        is_in_list(name, other, index) == (other < id and lists[other].has(name))
      }
    }

    spec before = index
    for at, label in list {
      invariant every name: Text {
        every other in 0..lists.size {
          is_in_list(name, other, index)
            == (is_in_list(name, other, before) or (other == id and list[..at].has(name)))
        }
      }

      _ = index.get_or_insert(label, Set()).add(id)
    }
  }

  index
}

// How many of an episode's classes are in each list that has any.
fn classes_by_list(episode: Episode, index: ListIndex) -> Map<Size, Int> {
  claim every id: Size {
    (result.get(id) else 0) == episode.classes.count(part => is_in_list(part.label, id, index))
  }

  var present = Map<Size, Int>()
  for at, part in episode.classes {
    invariant every id: Size {
      (present.get(id) else 0)
        == episode.classes[..at].count(each => is_in_list(each.label, id, index))
    }

    ids = index.get(part.label) else continue
    spec before = present
    for id in ids {
      invariant every other: Size {
        (present.get(other) else 0)
          == (before.get(other) else 0) + Int(ids.has(other) and not _rest.has(other))
      }

      present.increment(id)
    }
  }

  present
}
