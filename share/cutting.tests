import random

fn story_of(outline: [(Size, Importance)]) -> List<Paragraph> {
  List.filled_by(outline.size, place => {
    (words, importance) = outline[place]
    Paragraph { label: "{place}", text: "", words, importance, note: "" }
  })
}

fn labels(paragraphs: [Paragraph]) -> Text { paragraphs.map(it => it.label).join(" ") }

// The paragraphs end at 10, 40, 45 and 50 words.
const story = story_of([(10, :background), (30, :major), (5, :essential), (5, :major)])

test "a paragraph that ends on the limit fits, and one word more doesn't" {
  expect labels(cut_to(story, 40).kept) == "0 1"
  expect labels(cut_to(story, 39).kept) == "0"
}

test "a cut doesn't skip ahead to a paragraph that would fit" {
  expect labels(cut_to(story, 20).lost) == "1 2 3"
}

test "a cut can keep nothing or everything" {
  expect cut_to(story, 9).kept.is_empty()
  expect cut_to(story, each(50, 10_000)).most_serious_loss() is none
  expect cut_to([], 10) == Cut { kept: [], lost: [] }
}

test "the most serious loss is the most important, and in a tie the highest" {
  expect cut_to(story, 10).most_serious_loss()?.label == "2"
  expect cut_to(story, 45).most_serious_loss()?.label == "3"
  tied = story_of([(9, :filler), (9, :major), (1, :major)])
  expect cut_to(tied, 5).most_serious_loss()?.label == "1"
}

test "the worst loss of all is the most important, even if a lesser one missed more cuts" {
  expect worst_loss(story, Limits { short: 10, medium: 45, long: 50 })?.label == "2"
  expect worst_loss(story, Limits { short: 10, medium: 45, long: 49 })?.label == "2"
  expect worst_loss(story, Limits { short: 50, medium: 51, long: 52 }) is none
}

test "a score adds up the points that survive each cut" {
  limits = Limits { short: 10, medium: 44, long: 45 }
  expect score(story, limits) == 2 + 6 + 11
  expect labels(benchmark_order(story)) == "2 3 1 0"
  expect score(benchmark_order(story), limits) == 9 + 13 + 13
  expect benchmark_score(story, limits) == 9 + 13 + 13
}

test "cutting agrees with taking paragraphs off the end until the rest fit" (
  outline: List<(u8, Importance)>,
  limit: u8,
) {
  whole = story_of(outline.map(((words, importance)) => (Size(words / 4), importance)))
  var rest = copy whole
  while words_in(rest) > limit { _ = rest.pop() }
  expect cut_to(whole, limit).kept == rest
}

// These are small, so that ties and exact fits are common.
type FewWords = Size where 1 <= it <= 6
type Outline = List<(FewWords, Importance)> where it.size <= 8

fn limits_of(steps: (FewWords, FewWords, FewWords)) -> Limits {
  short = 2 * steps.0
  Limits { short, medium: short + steps.1, long: short + steps.1 + steps.2 }
}

test "of the losses that matter most, the worst is the highest of those printed least" (
  outline: Outline,
  steps: (FewWords, FewWords, FewWords),
) {
  (version, limits) = (story_of(outline.map(it => (Size(it.0), it.1))), limits_of(steps))
  cuts = [limits.short, limits.medium, limits.long].map(limit => cut_to(version, limit))
  ranked = version
    .filter(it => cuts.any(cut => cut.lost.has(it)))
    .sorted_by(it => (-it.importance.points, cuts.count(cut => cut.kept.has(it))))
  expect worst_loss(version, limits) == ranked.first()
}

test "a loss isn't excused if lesser paragraphs took the room that such a fact needed" (
  outline: Outline,
  steps: (FewWords, FewWords, FewWords),
) {
  (version, limits) = (story_of(outline.map(it => (Size(it.0), it.1))), limits_of(steps))
  if not is_loss_excused(version, limits) { return }
  worst = cut_to(version, limits.short).most_serious_loss() else panic("nothing was lost")
  for limit in [limits.short, limits.medium, limits.long] {
    cut = cut_to(version, limit)
    well_spent = words_in(cut.kept.filter(it => it.importance.points >= worst.importance.points))
    for lost in cut.lost {
      expect lost.importance.points < worst.importance.points or well_spent + lost.words > limit
    }
  }
}

test "the benchmark's own order is excused for whatever it loses" (
  outline: Outline,
  steps: (FewWords, FewWords, FewWords),
) {
  (best, limits) =
    (benchmark_order(story_of(outline.map(it => (Size(it.0), it.1)))), limits_of(steps))
  expect is_loss_excused(best, limits) == (words_in(best) > limits.short)
}

test "of the mill story's 24 orders, just the four that lead with the news are excused" {
  mill = story_of([(4, :essential), (4, :essential), (3, :useful), (5, :filler)])
  limits = Limits { short: 6, medium: 9, long: 12 }
  var excused = List<Text>()
  for number in 0..256 {
    order = [number / 64, number / 16 % 4, number / 4 % 4, number % 4]
    if order.sorted() != [0, 1, 2, 3] { continue }
    version = order.map(place => mill[place])
    if is_loss_excused(version, limits) { excused.push(labels(version)) }
  }

  expect excused == ["0 1 2 3", "0 1 3 2", "1 0 2 3", "1 0 3 2"]
}

// The reveal works it out from each trainee's own order, and the list from the dealt order.
test "the benchmark scores the same whichever order it's made from" (
  outline: Outline,
  steps: (FewWords, FewWords, FewWords),
  seed: u8,
) {
  (dealt, limits) = (story_of(outline.map(it => (Size(it.0), it.1))), limits_of(steps))
  var version = copy dealt, shuffler = random.new(seed)
  shuffler.shuffle(edit version)
  expect score(benchmark_order(version), limits) == score(benchmark_order(dealt), limits)
}
