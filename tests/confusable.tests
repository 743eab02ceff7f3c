import ../episodes { Options, Shape, UnknownLabel, draw }
import ./helpers { items_of, labels, one_each, trials_with, unrelated_items }

test "the share of trials that's asked for is built around a list" {
  (percent, expected) = each((0, 0), (1, 1), (25, 5), (50, 10), (100, 20))
  options = Options { confusable: [["3", "700"]], confusable_percent: percent }
  drawn = draw(unrelated_items([2; 1_000]), one_each(3), 20, options)
  expect drawn.trials.count(episode => labels(episode).has("3") and labels(episode).has("700"))
    == expected
  expect drawn.usage.confusable_trials == [expected]
}

test "the other trials go to the classes that the lists leave behind" {
  trials =
    draw(unrelated_items([2; 6]), one_each(2), 20, Options { confusable: [["0", "1"]] }).trials
  expect List.filled_by(6, label => trials_with("{label}", trials)) == [10, 10, 5, 5, 5, 5]
}

test "classes in a long list are drawn as often as those in a short one" {
  options = Options {
    confusable: [["0", "1"], ["2", "3", "4", "5", "6", "7"]],
    confusable_percent: 100,
  }

  usage = draw(unrelated_items([2; 8]), one_each(2), 40, options).usage
  expect usage.classes.all(class => class.trials == 10) and usage.confusable_trials == [10, 30]
}

test "a list that's too short to fill a trial gets no fewer turns for that" {
  options = Options { confusable: [["0", "1"], ["2", "3", "4", "5"]], confusable_percent: 100 }
  expect draw(unrelated_items([2; 100]), one_each(4), 40, options).usage.confusable_trials
    == [20, 20]
}

test "a list without two usable classes is passed over" {
  options = Options {
    confusable: [[], ["wren", "wren"], ["wren", "lone"], ["owl", "lone", "jay"]],
    confusable_percent: 100,
  }

  drawn = draw(items_of("wren:ab lone:cc owl:de jay:fg"), one_each(2), 6, options)
  expect drawn.usage.confusable_trials == [0, 0, 0, 6]
}

test "a list can't force together classes whose sources clash" {
  options = Options { confusable: [["x", "y", "z"]], confusable_percent: 100 }
  drawn = draw(items_of("x:ab y:bc z:ca other:de"), one_each(3), 9, options)
  expect trials_with("other", drawn.trials) == 9 and drawn.usage.confusable_trials == [9]
}

test "lists mean nothing to a trial of one class" {
  usage = draw(unrelated_items([2; 4]), one_each(1), 8, Options { confusable: [["0", "1"]] }).usage
  expect usage.classes.all(class => class.trials == 2) and usage.confusable_trials == [0]
}

test "a misspelled label is refused" {
  options = Options { confusable: [["wren", "Owl"]] }
  expect draw(items_of("wren:ab owl:cd"), one_each(2), 1, options) fails UnknownLabel {
    label: "Owl",
  }
}

test "a list is passed over as soon as an exclusion leaves it one class" {
  items = items_of("odd:aabb x:abcc y:abdd z:abee")
  options = Options {
    seed: each(0..10),
    confusable: [["odd", "x"], ["y", "z"]],
    confusable_percent: 100,
  }

  // One trial may go to x, before odd's turn shows that it fits none.
  usage = draw(items, Shape { classes: 2, examples: 2, questions: 2 }, 6, options).usage
  expect usage.confusable_trials[1] >= 5
}
