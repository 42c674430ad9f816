fn story_of(outline: [(Size, Importance)]) -> List<Paragraph> {
  List.filled_by(outline.size, place => {
    (words, importance) = outline[place]
    Paragraph { label: "{place}", text: "", words, importance, note: "" }
  })
}

fn labels(paragraphs: [Paragraph]) -> Text { paragraphs.map(it => it.label).join(" ") }

// The paragraphs end at 10, 40, 45 and 50 words.
const story = story_of([(10, :background), (30, :major), (5, :essential), (5, :major)])

test "a paragraph that ends on the limit fits, and one word more doesn't" {
  expect labels(cut_to(story, 40).kept) == "0 1"
  expect labels(cut_to(story, 39).kept) == "0"
}

test "a cut doesn't skip ahead to a paragraph that would fit" {
  expect labels(cut_to(story, 20).lost) == "1 2 3"
}

test "a cut can keep nothing or everything" {
  expect cut_to(story, 9).kept.is_empty()
  expect cut_to(story, each(50, 10_000)).most_serious_loss() is none
  expect cut_to([], 10) == Cut { kept: [], lost: [] }
}

test "the most serious loss is the most important, and in a tie the highest" {
  expect cut_to(story, 10).most_serious_loss()?.label == "2"
  expect cut_to(story, 45).most_serious_loss()?.label == "3"
  tied = story_of([(9, :filler), (9, :major), (1, :major)])
  expect cut_to(tied, 5).most_serious_loss()?.label == "1"
}

test "a score adds up the points that survive each cut" {
  limits = Limits { short: 10, medium: 44, long: 45 }
  expect score(story, limits) == 2 + 6 + 11
  expect labels(benchmark(story)) == "2 3 1 0"
  expect score(benchmark(story), limits) == 9 + 13 + 13
}

test "cutting agrees with taking paragraphs off the end until the rest fit" (
  outline: List<(u8, Importance)>,
  limit: u8,
) {
  whole = story_of(outline.map(((words, importance)) => (Size(words / 4), importance)))
  var rest = copy whole
  while words_in(rest) > limit { _ = rest.pop() }
  expect cut_to(whole, limit).kept == rest
}
