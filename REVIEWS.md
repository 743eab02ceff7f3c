# Reviews

## 2027-01-08, at e70ecc2
Two bugs, both small. No panic, lost item, false exclusion or source on both sides was seen.

**Tried,** through a caller that isn't committed:
- 650,000 small random requests to the four calls, with ties, shared sources and odd lists. Refusals and exclusions were compared with trying every division, and pairs and turns were recounted.
- The same request under many seeds, to look for repeats that could be avoided and for guesses above 52%.
- Empty collections, the largest numbers and seeds, and README.md's two examples.
- Collections like birdsong, handwriting and shop photos, of up to 217,000 items, and up to 2.5 million pairs from lopsided classes.

Below, classes are labeled "0", "1" and so on, with their items in that order. Each item has a source of its own, unless it says otherwise.

### Bugs
**1. With lists that overlap, `avoid_repeats` repeats a pair that it doesn't have to.**
- Input: eight classes of six items, so 15 possible pairs each. `draw_pairs(items, 105, 0, Options { seed: 0, avoid_repeats: true, confusable: [["0", "1", "2", "3"], ["0", "1", "2"]] })`.
- Right answer: no repeat, by the ticket's "no matching pair is repeated unless it has to be" and rule 12 in NOTES.md. No class's share is more than its pairs: a draw of 105,000 gives the first three exactly 15,000 each, and the others 12,000. Seeds 3 and 4 give 15, 15, 15, 12, 12, 12, 12, 12 with no repeat.
- What it did: the classes got 15, 15, **16**, 12, 12, **11**, 12, 12, so class "2" repeats a pair while "5" has four left. Of seeds 0 to 999, 534 have a repeat.
- A smaller case: eight classes of three items, 15 matching pairs, the lists `[["0", "1", "2"], ["0", "1"]]` and seed 1 give class "1" four turns for its three pairs. Seed 0 has no repeat.

**2. A guess from one class can beat README.md's "at most 52%", within its conditions.**
- Input: three classes of 15, 2 and 2 items. `draw_pairs(items, 150, 153, options)` with seed 2380, `confusable_percent: 92`, and 20 lists that are each `["2", "0", "1"]`.
- Right answer: at most 52%. There are 50 trials of each kind for each class, and the limit is "for any share, and for up to 20 lists, which may overlap".
- What it did: the matching pairs were 52, 46 and 52 by class, and the differing pairs' examples 52, 55 and 46. Guessing "differs" just for class "1" scores **52.6%**.
- With `avoid_repeats`, three classes of four items, 150 pairs of each kind, seed 1317, a share of 100 and 20 lists of `["0", "1", "2"]` give 52.3% from the question's class.
- It's rare: 8 of 3,000 seeds for the first input. It was only seen with lists that repeat each other. With all the lists different, the worst was 51.4%.

### For the owner to decide
README.md or NOTES.md allows each of these, but they could hurt.
- **Small classes undo most of `avoid_repeats`.** This is the open question in NOTES.md. Take 800 people with 2 photos, 300 with 3, 400 with 5, 150 with 20 and 10 with 100, which is 83,700 possible pairs. A draw of 3,000 matching pairs has 480 repeats with the option on, and 644 with it off. Lists do the same: the ticket's 40 faces and 1,800 pairs have 810 repeats once two faces are listed as confusable. Nothing in the answer says that there were repeats.
- **A pair's sources can give its answer away, though its class doesn't.** Take 40 classes, each with nine items from one recording and one from another, and no recording shared. Of 360 pairs of each kind, every matching pair had a lone item and no differing pair did, with `avoid_repeats` on or off. So a matcher that only notices the odd recording scores 100%. This follows from using the least used items first.
- **A long draw can fail although its episodes are easy to find.** Take 36 classes, six for each pair of four cameras, with 50 items from each of their two cameras. Any class fits a trial of 24 classes. Drawing 1,000 episodes of 20 classes, with one example and one question, failed with `SearchLimitReached` for 17 of seeds 0 to 19. With a limit of 10 million, all 20 succeeded. README.md says that only classes with "few items to spare" meet dead ends, but these have 98 to spare. What they lack is sources.
- **A small source may never be asked about.** With sources of 30 items and 5, and one example and five questions, the small one gave the example in all 100 trials.
- **Two kinds of large request are slow.** With 1,000 birds taped by 2,000 people, a few of whom taped the most, 200 episodes of 100 classes took a second, of 500 classes 40 s, and of 900 classes were stopped after a minute. Holding out [6,000, 6,000] from 30,000 classes of three items that all share one source took 35 s.
