# Notes

## Open questions about the spec
None.

## Rules that must always hold
1. I get as many trials as I asked for, each with exactly the classes, examples and questions that I asked for, or else an error that says why not.
2. No source is on both sides of a trial, even through two different classes.
3. No item is in a trial twice, and each one appears under its own label.
4. A class is only left out if it really can't be used, and I'm told why. A class that's listed as left out is in none of my trials.
5. A rare class gets its turn as often as a common one, and no item waits forever, except as my confusable lists ask.
6. The record of use matches the trials that I was given.
7. The same items, request and seed give me the same trials, or the same sets.
8. Knowing only the class of one item doesn't tell me whether its pair matches, or whether it's a triplet's positive or negative. README.md says how close to chance that is.
9. In pairs and triplets, a usable class that's in no list gets its turn as often as any other such class.
10. When I hold out sets, no class and no source is in two of them.
11. Every item is in exactly one set, or is listed as left out with a true reason.
12. With `avoid_repeats`, no matching pair is repeated unless it has to be, so nothing repeats if every class has enough pairs for its share. A class that hasn't keeps its share, and its possible pairs stay within one use of each other. The option never makes a draw fail.
13. A later version gives a seed the same trials and sets, except where the owner allows a change.
14. Where sources are plentiful and no list is in the way, I get my sets, with no more groups split than there are held-out sets. A group that isn't split loses nothing usable.

## Other rules
- Sources are kept apart across classes. If one recording holds a wren and a robin, it can't give a wren example and a robin question in one trial. So classes that are each usable may still be unable to share a trial.
- The numbers of examples and questions are for each class, as in "5-way 1-shot".
- A pair is one example and one question. A triplet's anchor is its question, and its positive and negative are its examples, so those two may share a source.
- A class with one source is excluded even as a triplet's negative, or as half of a differing pair.
- A list of easily confused classes puts them in the same trial. The caller sets the share of such trials, which is half by default. That uses the listed classes more than the others.
- Matching pairs are spread over the classes as the places in that many differing pairs would be, however few differing pairs are asked for.
- The lists' matching pairs go round the listed classes, which get a turn for each list that they're in. A list's differing pair takes two classes that are due in it, and a tie goes to those that have had least from all their lists.
- The messages of `TooFewClasses` and `SearchLimitReached` don't speak of a trial, since `hold_out` gives them too.
- One class that the search can't settle fails the whole draw with `SearchLimitReached`, even if the class was in earlier trials.
- Even use of items comes before turns on both sides. So with more questions than examples, a small source may never give a question.
- Classes only change sides to make a class fit, and never to spare another's items. So a class whose large sources are shared can overuse a small one.
- Classes are used evenly before items are, so a rare class's items are used more often than a common one's. Sources aren't evened out, and only reported.
- A class is only found to fit no trial when its turn comes. Until then it's listed as usable, with no trials.
- A draw of no trials still lists the classes that can't fill both sides, and doesn't fail for lack of classes.
- A longer draw of episodes or triplets begins with the trials of a shorter one. Pairs are shuffled, so theirs differ.
- An episode's classes are in a random order.
- Of the two classes in a triplet, the anchor goes to the one whose anchors are further behind its negatives, and a tie is settled at random. A differing pair's question goes the same way, by its classes' differing questions and examples.
- Where either side could take as many of its least used items, a source goes to the side on which it has had less than its share. So a small source gives anchors as well as positives.
- With `avoid_repeats`, a matching pair's example comes from the source whose examples are further behind its questions, and a tie is settled at random. A draw with more matching pairs needn't have those of a shorter one.
- Confusable trials are spread evenly through a draw, and their number is rounded up. The same share of the matching pairs comes from the lists, and is rounded up separately.
- A list with fewer than two usable classes is passed over, and if no list is left, every trial is an ordinary one. Lists have no effect on episodes of one class.
- Keeping sources apart comes before keeping a list together, so a class that clashes with the rest of its list is drawn without them.
- One choice of classes first gets a hundredth of `search_limit`. If that doesn't settle it, the trial takes other classes, and nothing is excluded for it. If no others will do, each choice gets a tenth, and then all that's left.
- An empty source is a source like any other, so all the items that have it count as one source.
- For `hold_out`, "every class has every source equally" means that a class has the same number of items from each source.
- A set's labels are in the order in which they first appear among all the items. So are `hold_out`'s exclusions, whatever their reasons.
- Lists that share a usable class are held out together or not at all. A list's classes that aren't held out join the rest, or are excluded, one by one.
- Each stage of `hold_out` has the whole `search_limit`: looking for whole groups, cutting a line of groups, cutting it so as to exclude no class, and splitting any group. A search starts afresh with twice as many dead ends each time, and they all count towards the limit. So a call may give up although one unbroken search of that length would have settled it.
- Cutting one group gets a tenth of the dead ends that are left. If its sources can't serve some number of sets within that, it isn't tried for as many again.
- If the numbers to hold out add up to more than an Int can hold, `TooFewClasses` gives the largest Int as `needed`.
