# Reference
This page has the finer rules and the limits, for looking things up. [README.md](README.md) says how to draw trials, and which rules are proved, checked or only tested.

- Drawing: [excluded classes](#excluded-classes), [even use](#even-use), [confusable lists](#confusable-lists), [guessing from a class](#guessing-from-a-class), [avoiding repeated pairs](#avoiding-repeated-pairs), [the record of use](#the-record-of-use) and [failures](#failures-of-a-draw)
- [Holding out sets](#holding-out-sets)
- [Limits](#limits) and [speed](#speed)

## Drawing
Ids, labels and sources are compared exactly. Sources are kept apart across classes, so a recording that holds a wren and a robin can't give a wren example and a robin question in one trial.

### Excluded classes
A class is usable if its sources can be divided so as to fill both sides. Any other class is excluded, with its numbers of `items` and `sources`, and the first `reason` that applies.

| A class's `reason` | Why it was excluded |
|-|-|
| `too_few_items` | It has fewer items than its examples and questions need. |
| `one_source` | All its items have one source. |
| `sources_dont_divide` | No division of its sources fills both sides. Sources of 3, 3 and 2 items can't give 4 and 4. |
| `fits_no_trial` | It could fill both sides alone, but any full trial with it would put a shared source on both. |

### Even use
- With no lists, and no source shared between classes, the classes stay within one trial of each other.
- In pairs and triplets, usable classes that are in no list stay within one trial of each other, and within one matching pair.
- Each time a class is in a trial, so is one of its least used items. The exception is a triplet's negative, or a differing pair's example, which is the least used of those that don't share the question's source.
- A class that shares no source never gives an item while less used ones could fill both its sides. One that shares sources follows the sides that the trial's other classes have given them, so it may.
- If every item has a source of its own, the items of a class stay within one use of each other. Otherwise keeping sources apart comes first. A class with sources of 9 items and 1 has that one item in all its trials, so 100 trials of one example and one question use it 100 times, and the others 11 or 12.
- Where either side could take as many of its least used items, a source goes to the side on which it has had less than its share. So sources take turns, and a small one gives anchors as well as positives. Otherwise even use comes first. With sources of 30 items and 5, and trials of one example and five questions, the small source may give the example every time.

With `avoid_repeats`, matching pairs choose their items by [their own rule](#avoiding-repeated-pairs) instead.

### Confusable lists
`confusable_percent` is the share of episodes, triplets or differing pairs that are built around one list. Such a trial takes its list's classes in turn, passing over any that don't fit. The same share of matching pairs comes from the lists. At 100, the classes that are in no list may never be drawn.

A list that's given twice counts twice, and a label that's twice in a list counts once.

### Guessing from a class
A class that would fill a quarter of the places in differing pairs gets about a quarter of the matching pairs. That holds however few differing pairs you ask for, so the two kinds can come from separate calls with the same items, lists and share. Each class is also a triplet's anchor about as often as its negative, and a differing pair's question about as often as its example.

So a matcher that only recognizes one item's class scores **at most 52%**, in a draw with at least 50 trials of each kind for each usable class. That's the best guess from the class of a pair's example alone, or of its question alone, weighing the two kinds of pair equally. It's also the best guess at whether a class that's offered in a triplet is the positive or the negative. The limit holds with or without `avoid_repeats`, for any share, and for up to 20 lists, which may overlap or repeat each other. A shorter draw may score more, and so may pairs from many more lists.

### Avoiding repeated pairs
With `avoid_repeats`, a class gives every one of its possible matching pairs before it repeats any, so they stay within one use of each other. A possible pair is two of its items from different sources, whichever is the example. So 1,800 matching pairs from 40 faces with ten unrelated photos each are all different. The option never makes a draw fail. **Differing pairs may still repeat.**

**Each matching pair takes the least used item of its class that has a pair left, and the least used item that it's still to be paired with.** Ties are settled at random, and once a class has no pair left, they're all available again. So avoiding a repeat comes before even use of items. The differing pairs come afterward, and take the least used items as usual.

**Each class gets its share of the matching pairs, rounded up or down.** README.md says [what its share is](README.md#a-class-doesnt-give-the-answer-away). If no class's share is more than its possible pairs, nothing repeats, whatever the lists and the seed. The odd turns go first to classes that have a pair left for one. The lists still get their share, and the classes in no list stay within one matching pair of each other. With no lists, no draw that keeps the classes that close has fewer repeats.

**A class that runs out of pairs keeps its share, and repeats them,** even if other classes have pairs left. Otherwise it would give the answer away. So 46 matching pairs from classes of 2 and 10 items have the small class's one pair 23 times. To have no repeats, ask for no more than the smallest class's possible pairs times the number of usable classes, and allow for the larger share that lists give their classes.

### The record of use
`usage` has the uses on each side for all `items`, and for the usable `classes` and their `sources`. Each class also has its number of `trials`.

`item_spread`, `class_spread` and `source_spread` each give the `least` and `most` uses, the number `unused`, and an `evenness`, which is 1 when all were used equally (Jain's index). Each class has an `item_spread` of its own too. The spreads leave out the excluded classes, so `unused` doesn't count their items.

`confusable_trials` counts, for each list, the trials that had at least two of its classes, so it never counts a matching pair.

### Failures of a draw
A draw fails with the first of these that applies. Pairs and triplets can only fail with the first three.

| Failure | When |
|-|-|
| `DuplicateId` | Two items have the same id. |
| `UnknownLabel` | A confusable list has a label that no item has. |
| `TooFewClasses` | Too few classes can fill both sides. It holds the exclusions. |
| `SourcesClash` | There are enough classes, but no choice of them can keep their sources apart. |
| `SearchLimitReached` | The search for one episode used up `search_limit`, though a trial may exist. Raise `search_limit`, or ask for a smaller shape. |

A draw of no trials needs no classes, and still lists those that can't fill both sides. In a draw, only classes that share sources lead to dead ends.

## Holding out sets
`hold_out(items, examples, questions, counts, options)` gives a held-out set for each of `counts`, and the `rest`. Every class in a set can give its examples and questions from that set's items alone. A draw from the set may still find that its classes clash.

```stet
import local/episodes { Item, Options, Shape }

fn main() {
  // Each of 20 writers wrote each of ten letters once.
  var items = List<Item>()
  for letter in "abcdefghij".chars {
    for writer in 0..20 {
      items.push(Item { id: "{letter}{writer}.png", label: "{letter}", source: "{writer}" })
    }
  }

  // Hold out one set of three classes. Every class has to give 1 example and 2 questions.
  shape = Shape { classes: 2, examples: 1, questions: 2 }
  options = Options { seed: 7, confusable: [["b", "d"], ["i", "j"]] }
  sets = episodes.hold_out(items, shape.examples, shape.questions, [3], options)
  tuning = sets.rest
  testing = sets.held_out[0]
  Console.print("tune on {tuning.labels.join(" ")}, with {tuning.items.size} items")
  Console.print("test on {testing.labels.join(" ")}, with {testing.items.size} items")
  Console.print("{sets.excluded.size} classes excluded, {sets.left_out.size} items left out")

  // Draw from each set with its own items and its own lists.
  practice =
    episodes.draw(tuning.items, shape, 1_000, Options { ..options, confusable: tuning.confusable })
  exam =
    episodes.draw(testing.items, shape, 100, Options { ..options, confusable: testing.confusable })
  Console.print("{practice.trials.size} trials to tune on, and {exam.trials.size} to test on")

  // A trial's positions are in its set's items, and `positions` leads back to yours.
  at = exam.trials[0].classes[0].questions[0]
  Console.print("first ask {testing.items[at].id}, which is item {testing.positions[at]}")
}
```
```text
tune on b d e g h i j, with 98 items
test on a c f, with 18 items
0 classes excluded, 84 items left out
1000 trials to tune on, and 100 to test on
first ask c5.png, which is item 45
```

Each set has its `labels`, its `items` in your order, their `positions` in your list, and your `confusable` lists, each cut down to its labels, even to nothing.

### Classes
A held-out set has all of a list's usable classes or none, whatever `confusable_percent` is.

Usable classes are linked if they share a source or a list, and a group is all those that are linked, directly or through others. If whole groups can make up your numbers, they do, and nothing usable is lost. If `search_limit` doesn't settle whether they can, groups are split rather than giving up. The call may still give up if lists forbid the split. Where no classes are linked, each is as likely as any other to be in each set.

### Splitting groups
If whole groups don't make up your numbers, **no more groups are split than there are held-out sets,** and a group that isn't split loses nothing usable. With sources to spare and no list in the way, the call succeeds even under a low limit. Splitting a group whose classes have sources to spare stays far below the default limit.

The seed lines the groups up. Each set takes whole groups from the line until the next is too large, and then just the classes that it needs from that one. What's left of that group goes to the next sets, as far as its lists and sources allow, and then to the rest. A group that can't give the part that's needed waits for the next set. If these splits exclude a class, others are looked for that exclude none.

More groups are split only if lists or scarce sources make the line run out in each of 20 orders, or use up `search_limit` on the way. For example, seven classes from a site with two lists of three and one with two lists of four have to come from both. Then the sets are first found with any group allowed to be split. They're looked for again with as many allowed as there are held-out sets, then twice as many, and so on, and you get the first that exclude no more classes. That may not be the fewest splits.

Within a split group, the sets take the classes that fit in an order that the seed chooses. Where that's hard to settle, or excludes more classes, a set prefers those that share the sources it already has, which favors common classes.

### Sources
Each set first gets sources enough for its classes to fill both sides, and those that only its classes have. **Every other source goes to the set that's furthest below its share, of those whose classes have it.** A set with a fifth of the placed classes has a share of a fifth of the sources. The other sets lose their items from that source. This doesn't aim to lose the fewest items. Where each class has the same number of items from every source, the sets' sources are as near to proportion as filling both sides allows.

### What's left out
`excluded` has the classes that can't fill both sides from all their items, with the same reasons as in a draw. Any other class that isn't held out joins the rest, unless no sharing out of the sources allows that while every placed class stays in its set. Then it's excluded as `sources_taken`. `left_out` has the `position` of each item that's in no set, in your order, and its `reason`: `class_excluded`, or `source_went_to` with `held_out(n)` or `rest`. In the second case, its class is in one set and its source is in the other that's named.

### Failures of holding out
The call fails with the first of these that applies.

| Failure | When |
|-|-|
| `DuplicateId`, `UnknownLabel` | These are as in a draw. |
| `TooFewClasses` | Your numbers add up to more than the usable classes. |
| `CannotHoldOut` | No choice of classes and sources gives those held-out sets. |
| `SearchLimitReached` | Lists or scarce sources were in the way, and `search_limit` didn't settle whether the sets exist, or which classes can join the rest. It never guesses. Its `label` is a class of the largest group. |

Each set needs sources of its own. So classes that share most of their sources only have some to spare if there are enough for every set, including the rest. If 300 words were each written by 20 of 60 people, two held-out sets and the rest are settled easily when a word needs 6 writers, and reach the default limit when it needs 10. Then ask for fewer sets, examples or questions, or raise the limit.

## Limits
- A pair's sources can give its answer away, where a class has one large source and one small one, since the small one is in all its matching pairs and few of its differing ones.
- A draw can reach the search limit when classes have few sources, however many items they have, or because of a few odd classes.
- Unlinked classes may be the held-out set for every seed, if they're the only whole groups that make up your number.

## Speed
With a million items, indexing takes about a second. 10,000 episodes of 5 classes with 20 items each take another second, and 500,000 triplets take three. A class that's in thousands of lists doesn't slow a draw down. Episodes of classes that share sources and have nothing to spare are slower, at about a tenth of a second each for 20 such classes. bench/main.stet measures these. Trials are meant to be small: one that takes all 5,000 items of a class with 2,000 sources can take several seconds.

With `avoid_repeats`, pairs take up to about twice as long. 200,000 matching pairs from two classes of 100,000 items take a second or two, and all 2 million pairs of a class of 2,000 take five.

Holding out sets from a million items takes one to four seconds, and ten folds over 28 sites take under one. Using up the default `search_limit` takes about five seconds for those 300 words, and can take minutes if tens of thousands of classes share one source and have little else.
