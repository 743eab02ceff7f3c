// Tests a toy birdsong matcher, which knows only the pitch of each clip.
import episodes { Episode, Item, Options, Shape }

// Each bird has its usual pitch in hertz, and the number of clips from each recording. A recording
// may have caught several birds.
data Bird { name: Text, pitch: Int, clips: List<(Text, Int)> }

const birds: List<Bird> = [
  Bird { name: "chiffchaff", pitch: 4_700, clips: [("wood", 6), ("park", 4), ("river", 3)] },
  Bird { name: "willow warbler", pitch: 4_550, clips: [("wood", 3), ("heath", 5)] },
  Bird { name: "blackbird", pitch: 2_400, clips: [("park", 9), ("garden", 12), ("wood", 5)] },
  Bird { name: "wren", pitch: 6_200, clips: [("garden", 4), ("river", 4)] },
  Bird { name: "cuckoo", pitch: 600, clips: [("heath", 2), ("marsh", 2)] },
  Bird { name: "bittern", pitch: 170, clips: [("marsh", 7)] },
  Bird { name: "nightjar", pitch: 1_500, clips: [("heath", 5), ("wood", 1)] },
]

// Answers each question with the class of the nearest example, and counts the right answers.
fn right_answers(episode: Episode, pitches: [Int]) -> Int {
  examples = episode.classes.flat_map(part => part.examples)
  episode.classes.sum(part => part.questions.count(question => {
    nearest = examples.min_by(example => (pitches[example] - pitches[question]).abs())
    nearest is some(example) and part.examples.has(example)
  }))
}

fn main() {
  var items = List<Item>(), pitches = List<Int>()
  for bird in birds {
    for (recording, count) in bird.clips {
      for _ in 0..count {
        items.push(Item { id: "clip{items.size}", label: bird.name, source: recording })
        pitches.push(bird.pitch + items.size * 137 % 400 - 200)
      }
    }
  }

  shape = Shape { classes: 3, examples: 2, questions: 2 }
  options = Options { seed: 1, confusable: [["chiffchaff", "willow warbler"]] }
  drawn = episodes.draw(items, shape, 100, options)

  Console.print("The first trial:")
  for part in drawn.trials[0].classes {
    examples = part.examples.map(at => "{items[at].id} ({items[at].source})").join(", ")
    questions = part.questions.map(at => "{items[at].id} ({items[at].source})").join(", ")
    Console.print("  {part.label}\n    examples:  {examples}\n    questions: {questions}")
  }

  Console.print("\nExcluded:")
  for exclusion in drawn.excluded { Console.print("  {exclusion}") }
  Console.print("\n{drawn.usage}")

  right = drawn.trials.sum(episode => right_answers(episode, pitches))
  asked = drawn.trials.size * shape.classes * shape.questions
  Console.print("\nThe matcher got {right} of {asked} questions right.")
}
