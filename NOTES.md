# Notes

## Open questions about the spec
None.

## Rules that must always hold
1. I get as many trials as I asked for, each with exactly the classes, examples and questions that I asked for, or else an error that says why not.
2. No source is on both sides of a trial, even through two different classes.
3. No item is in a trial twice, and each one appears under its own label.
4. A class is only left out if it really can't be used, and I'm told why. A class that's listed as left out is in none of my trials.
5. A rare class gets its turn as often as a common one, and no item waits forever, except as my confusable lists ask. In pairs and triplets, the usable classes that are in no list still get equal turns.
6. The record of use matches the trials that I was given.
7. The same items, request and seed give me the same trials or sets. They do in a later version too, except where the owner allows a change.
8. Knowing only the class of one item doesn't tell me whether its pair matches, or whether it's a triplet's positive or negative. README.md says how close to chance that is.
9. With `avoid_repeats`, no matching pair is repeated unless it has to be, so nothing repeats if every class has enough pairs for its share. A class that hasn't keeps its share, and its possible pairs stay within one use of each other. The option never makes a draw fail.
10. When I hold out sets, no class and no source is in two of them. Every item is in exactly one set, or is listed as left out with a true reason.
11. Where sources are plentiful and no list is in the way, I get my sets, with no more groups split than there are held-out sets. A group that isn't split loses nothing usable.

## Other rules
These aren't in SPEC.md, in README.md or in its REFERENCE.md.

### Draws
- An empty source is a source like any other, so all the items that have it count as one source.
- Classes are used evenly before items are, so a rare class's items are used more often than a common one's. Sources aren't evened out, and only reported.
- Classes only change sides to make a class fit, and never to spare another's items. So a class whose large sources are shared can overuse a small one.
- A longer draw of episodes or triplets begins with the trials of a shorter one. Pairs are shuffled, so theirs differ, and with `avoid_repeats` a draw with more matching pairs needn't even have those of a shorter one.

### Episodes
- An episode's classes are in a random order.
- A class is only found to fit no trial when its turn comes. Until then it's listed as usable, with no trials.
- One choice of classes first gets a hundredth of `search_limit`. If that doesn't settle it, the trial takes other classes, and nothing is excluded for it. If no others will do, each choice gets a tenth, and then all that's left.
- One class that the search can't settle fails the whole draw with `SearchLimitReached`, even if the class was in earlier trials.

### Pairs and triplets
- A triplet's anchor is its question, and its positive and negative are its examples, so those two may share a source.
- A class with one source is excluded even as a triplet's negative, or as half of a differing pair.
- Of the two classes in a triplet, the anchor goes to the one whose anchors are further behind its negatives, and a tie is settled at random. A differing pair's question goes the same way, by its classes' differing questions and examples.
- With `avoid_repeats`, a matching pair's example comes from the source whose examples are further behind its questions, and a tie is settled at random.

### Confusable lists
- Confusable trials are spread evenly through a draw, and their number is rounded up. The lists' number of matching pairs is rounded up separately.
- A list with fewer than two usable classes is passed over, and if no list is left, every trial is an ordinary one. Lists have no effect on episodes of one class.
- A list's differing pair takes two classes that are due in it, and a tie goes to those that have had least from all their lists.
- Keeping sources apart comes before keeping a list together, so a class that clashes with the rest of its list is drawn without them.

### Holding out
- A set's labels are in the order in which they first appear among all the items. So are the exclusions, whatever their reasons.
- Lists that share a usable class are held out together or not at all. A list's classes that aren't held out join the rest, or are excluded, one by one.
- The stages that each have the whole `search_limit` are looking for whole groups, cutting a line of groups, cutting it so as to exclude no class, and splitting any group. A search starts afresh with twice as many dead ends each time, and they all count towards the limit. So a call may give up although one unbroken search of that length would have settled it.
- Cutting one group gets a tenth of the dead ends that are left. If its sources can't serve some number of sets within that, it isn't tried for as many again.
- If the numbers to hold out add up to more than an Int can hold, `TooFewClasses` gives the largest Int as `needed`.
