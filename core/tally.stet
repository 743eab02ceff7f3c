// Counts how often each item and class is in some episodes.
import ./catalog { Catalog }
import ./collection { labels_in }
import ./trial { Episode }
import ./usage { Uses }

pub spec fn times_shown(at: Int, episodes: [Episode]) -> Int {
  episodes.sum(episode => episode.times_shown(at))
}

pub spec fn times_asked(at: Int, episodes: [Episode]) -> Int {
  episodes.sum(episode => episode.times_asked(at))
}

pub spec fn times_drawn(label: Str, episodes: [Episode]) -> Int {
  episodes.sum(episode => episode.classes.count(part => part.label == label))
}

pub fn count_uses(episodes: [Episode], item_count: Size) -> List<Uses> {
  claim result.size == item_count
  claim every at, uses in result {
    uses.examples == times_shown(at, episodes) and uses.questions == times_asked(at, episodes)
  }

  var items = List.filled(item_count, Uses {})
  for episode in episodes { add_uses(edit items, episode) }

  items
}

fn add_uses(edit items: [Uses], episode: Episode) {
  claim every at, uses in items {
    uses.examples == (old items)[at].examples + episode.times_shown(at)
      and uses.questions == (old items)[at].questions + episode.times_asked(at)
  }

  for done, part in episode.classes {
    invariant every at, uses in items {
      uses.examples
        == (old items)[at].examples
          + episode.classes[..done].sum(each => each.examples.count(shown => shown == at))
    }

    invariant every at, uses in items {
      uses.questions
        == (old items)[at].questions
          + episode.classes[..done].sum(each => each.questions.count(asked => asked == at))
    }

    for at in part.examples { items[at].examples += 1 }
    for at in part.questions { items[at].questions += 1 }
  }
}

pub fn count_trials(episodes: [Episode], catalog: Catalog) -> List<Size> {
  claim result == labels_in(catalog.items).map(label => times_drawn(label, episodes))

  var trials = List.filled(catalog.classes.size, Size(0))
  for done, episode in episodes {
    invariant every id, label in labels_in(catalog.items) {
      trials[id] == times_drawn(label, episodes[..done])
    }

    for at, part in episode.classes {
      invariant every id, label in labels_in(catalog.items) {
        trials[id]
          == times_drawn(label, episodes[..done])
            + episode.classes[..at].count(each => each.label == label)
      }

      trials[catalog.class_by_label[part.label]] += 1
    }
  }

  trials
}
