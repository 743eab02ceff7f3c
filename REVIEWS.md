# Reviews

## 2027-01-08, at e70ecc2
Two bugs, both small. No panic, lost item, false exclusion or source on both sides was seen.

**Tried,** through a caller that isn't committed:
- 650,000 small random requests to the four calls, with ties, shared sources and odd lists. Refusals and exclusions were compared with trying every division, and pairs and turns were recounted.
- The same request under many seeds, to look for repeats that could be avoided and for guesses above 52%.
- Empty collections, the largest numbers and seeds, and README.md's two examples.
- Collections like birdsong, handwriting and shop photos, of up to 217,000 items, and up to 2.5 million pairs from lopsided classes.

Below, classes are labeled "0", "1" and so on, with their items in that order. Each item has a source of its own, unless it says otherwise.

### Bugs
**1. With lists that overlap, `avoid_repeats` repeats a pair that it doesn't have to.**
- Input: eight classes of six items, so 15 possible pairs each. `draw_pairs(items, 105, 0, Options { seed: 0, avoid_repeats: true, confusable: [["0", "1", "2", "3"], ["0", "1", "2"]] })`.
- Right answer: no repeat, by the ticket's "no matching pair is repeated unless it has to be" and rule 12 in NOTES.md. No class's share is more than its pairs: a draw of 105,000 gives the first three exactly 15,000 each, and the others 12,000. Seeds 3 and 4 give 15, 15, 15, 12, 12, 12, 12, 12 with no repeat.
- What it did: the classes got 15, 15, **16**, 12, 12, **11**, 12, 12, so class "2" repeats a pair while "5" has four left. Of seeds 0 to 999, 534 have a repeat.
- A smaller case: eight classes of three items, 15 matching pairs, the lists `[["0", "1", "2"], ["0", "1"]]` and seed 1 give class "1" four turns for its three pairs. Seed 0 has no repeat.

**2. A guess from one class can beat README.md's "at most 52%", within its conditions.**
- Input: three classes of 15, 2 and 2 items. `draw_pairs(items, 150, 153, options)` with seed 2380, `confusable_percent: 92`, and 20 lists that are each `["2", "0", "1"]`.
- Right answer: at most 52%. There are 50 trials of each kind for each class, and the limit is "for any share, and for up to 20 lists, which may overlap".
- What it did: the matching pairs were 52, 46 and 52 by class, and the differing pairs' examples 52, 55 and 46. Guessing "differs" just for class "1" scores **52.6%**.
- With `avoid_repeats`, three classes of four items, 150 pairs of each kind, seed 1317, a share of 100 and 20 lists of `["0", "1", "2"]` give 52.3% from the question's class.
- It's rare: 8 of 3,000 seeds for the first input. It was only seen with lists that repeat each other. With all the lists different, the worst was 51.4%.

### For the owner to decide
README.md or NOTES.md allows each of these, but they could hurt.
- **Small classes undo most of `avoid_repeats`.** This is the open question in NOTES.md. Take 800 people with 2 photos, 300 with 3, 400 with 5, 150 with 20 and 10 with 100, which is 83,700 possible pairs. A draw of 3,000 matching pairs has 480 repeats with the option on, and 644 with it off. Lists do the same: the ticket's 40 faces and 1,800 pairs have 810 repeats once two faces are listed as confusable. Nothing in the answer says that there were repeats.
- **A pair's sources can give its answer away, though its class doesn't.** Take 40 classes, each with nine items from one recording and one from another, and no recording shared. Of 360 pairs of each kind, every matching pair had a lone item and no differing pair did, with `avoid_repeats` on or off. So a matcher that only notices the odd recording scores 100%. This follows from using the least used items first.
- **A long draw can fail although its episodes are easy to find.** Take 36 classes, six for each pair of four cameras, with 50 items from each of their two cameras. Any class fits a trial of 24 classes. Drawing 1,000 episodes of 20 classes, with one example and one question, failed with `SearchLimitReached` for 17 of seeds 0 to 19. With a limit of 10 million, all 20 succeeded. README.md says that only classes with "few items to spare" meet dead ends, but these have 98 to spare. What they lack is sources.
- **A small source may never be asked about.** With sources of 30 items and 5, and one example and five questions, the small one gave the example in all 100 trials.
- **Two kinds of large request are slow.** With 1,000 birds taped by 2,000 people, a few of whom taped the most, 200 episodes of 100 classes took a second, of 500 classes 40 s, and of 900 classes were stopped after a minute. Holding out [6,000, 6,000] from 30,000 classes of three items that all share one source took 35 s.

## 2027-01-08, at c4f6cda
A second look at the same code, where the first didn't look. Two more bugs: a search that gives up on an easy request, and a slow draw. No panic, false refusal or wrong trial was seen. The two bugs above are still open.

**Tried,** through a caller that isn't committed:
- 2,400 calls of `hold_out` on 12 to 200 classes, built around a known answer. None gave `CannotHoldOut`, and 106 reached the limit.
- Five and ten folds over separate sites, and holding out from up to 437,000 items over a few cameras or many recordists.
- 3,000 draws of 2,000 episodes over shared sources, looking for items or classes that never get a turn, and episodes of up to 6,600 items.
- 12,000 draws of pairs, with up to 40 times as many of one kind, and as many of triplets. With up to six different lists, the best guess from a class was 51.2%.
- `avoid_repeats` with lists that don't overlap and give equal shares, which had no repeat in 5,700 draws.
- Thousands of lists, with and without a class in common.

Classes are labeled as above.

### Bugs
**1. Ten folds over about 30 sites give up, although every class has sources to spare.**
- Input: 28 sites, with 20, 21, … 47 classes, which is 938 in all. Each site has 20 recorders of its own, and each class has one item from each recorder of its site. `hold_out(items, 1, 1, List.filled(9, 93))`, so that the rest is the tenth fold.
- Right answer: the sets. They exist, and a class needs only 2 of its 20 sources. README.md says that "classes with sources to spare stay far below the default limit", and that only classes with "few items to spare" meet dead ends.
- What it did: `SearchLimitReached` for all of seeds 0 to 19. Seed 0 also fails with a limit of a million, or with 100 recorders a site. With a limit of 10 million it gives the sets, in 9 s. Folds of 92 to 98 classes all fail, while 91 and 99 take 30 ms or less.
- It isn't rare at this size. With 30 sites of random sizes, ten folds failed for 7 of 30 collections with 5 to 60 classes a site, and for 19 of 30 with 20 to 200. Five folds never failed.
- With the 28 groups as confusable lists, and no source shared at all, it gives up even at 10 million. There the sets can't be made, so the right answer is `CannotHoldOut`.

**2. A class that's in many lists makes a draw take minutes.**
- Input: 24,001 classes of five items, where every class is easily confused with "0", as with a "background" or "other" class. So the lists are `["0", "1"]`, `["0", "2"]`, … `["0", "24000"]`. `draw_triplets(items, 500_000, options)`, with the other options left alone.
- Right answer: the triplets in a few seconds. README.md gives three for 500,000. As many lists of the same size, `["0", "1"]`, `["1", "2"]` and so on, take 2.8 s, and no lists take 2.2 s.
- What it did: took **150 to 170 s**. With 10,000 lists it took over a minute, and with 1,000 it took 7 s.
- The other draws slow down too. With 10,000 lists, 100,000 pairs of each kind took 23 s against 1.3 s, and 100,000 episodes of five classes took 16 s against 2.1 s.

### For the owner to decide
README.md or NOTES.md allows each of these, but they could hurt.
- **One class more can lose most of the items.** Once whole groups can't make up the numbers, groups are split freely, and not just the one that has to be. Take ten sites of ten classes, with 20 recorders each as in bug 1. Holding out [20, 20] keeps all 2,000 items, and [20, 21] keeps about 920. Splitting one site would lose fewer than 200. The sets that bug 1 gives at last keep 1,960 of 18,760 items.
- **Some seeds leave nothing to tune on.** Take six cameras, and 20 classes for each choice of two or more of them, with one item from each camera chosen. Holding out [100, 100] of these 1,140 classes, with one example and one question, leaves about 270 in the rest for 89 of seeds 0 to 99. For the other 11 the rest is empty, and the call succeeds.
- **The seed may have no say in the held-out classes.** With 200 linked classes and ten that share no source, holding out [10] gave those ten for all of 50 seeds. So the test set is just the odd ones out, however often it's drawn again.
- **A few odd classes fail a whole draw, in place of being excluded.** Take 1,000 products with one item from "studio" and five from "customer", and ten with five and one. Episodes of five classes, with one example and five questions, are fine. Episodes of 20 failed with `SearchLimitReached` for all of seeds 0 to 19, though any 20 of the 1,000 make a trial. A limit of a million excludes the ten. With 15 odd products, it takes a limit of 10 million and 37 s.
- **Holding out can be slow well below a million items.** Take 10,000 birds and 291,000 clips, by 5,000 people, of whom the nth taped in proportion to 1/n. With five examples and five questions, holding out [500] took 47 s, and [500, 500] gave up after 75 s. With one of each, [500, 500] took 0.3 s.
