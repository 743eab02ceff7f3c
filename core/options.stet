// What a caller may choose, for any of the four calls.
import ./catalog { Positive }

pub type Percent = Int where 0 <= it <= 100

pub data Options {
  seed: Int = 0,

  // Lists of labels that are easily confused, and the share of trials to build around one of them.
  confusable: List<List<Text>> = [],
  confusable_percent: Percent = 50,

  // How many dead ends the search for one trial may meet, or each stage of `hold_out`. In a
  // trial, only classes that share sources lead to any.
  search_limit: Positive = 100_000,

  // Whether `draw_pairs` repeats a matching pair only when it has to. The other calls ignore this.
  avoid_repeats: Bool = false,
}
