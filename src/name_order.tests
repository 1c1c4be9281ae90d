import json
import random
import system { FakeDisk }
import ./patterns { Pattern }
import ./samples { pulled }
import ./storage { load }

with Fs, Disk, FileInfo, FileControl = FakeDisk.new()

// In their order, each with its spellings that tie.
const words: List<List<Text>> = [
  ["a", "A"],
  ["ab", "AB", "aB"],
  ["b"],
  ["echo", "écho", "E\u{301}CHO"],
  ["Ezra"],
  ["zig", "Zig"],
  ["шаль", "Шаль"],
  ["шарф", "ШАРФ"],
]

const numbers: List<List<Text>> = [
  [""],
  ["0", "000"],
  ["2", "02"],
  ["9"],
  ["10", "0010"],
  ["99999999999999999999"],
  ["100000000000000000000"],
]

test "any names are loaded by their words, ignoring case, and by the values of their numbers" {
  var rng = random.new(each(0..4)), ranks = Map<Text, List<Int>>()
  contents = json.encode(pulled(Pattern.blank.recipe(), [0]))
  for _ in 0..150 {
    var parts = List<Text>(), rank = List<Int>()
    for _ in 0..=rng.below(2) {
      // The first words are drawn more often, so that many names begin alike.
      (word, number) = (rng.below(rng.below(words.size) + 1), rng.below(numbers.size))
      parts.push(
        words[word][rng.below(words[word].size)] + numbers[number][rng.below(numbers[number].size)]
      )
      rank.extend([word, number])
    }

    name = parts.join(" ")
    ranks[name] = rank
    Fs.write_file("cloth/{name}.json", contents)
  }

  loaded = load("cloth").lengths.map(length => ranks.get(length.name) else panic("it's unknown"))
  expect loaded == ranks.values().sorted()
}
