// Cutting a story from the bottom, and what that costs. A story is its paragraphs, top first.
import ./entries { Importance, WordLimit }

// `label` is the paragraph's letter, or in a draft its number.
pub data Paragraph { key label: Text, text: Text, words: Size, importance: Importance, note: Text }

pub data Limits { short: WordLimit, medium: WordLimit, long: WordLimit }
  where short < medium and medium < long

pub table Length | label: Str {
  short          | "Short"
  medium         | "Medium"
  long           | "Long"
}

pub fn Limits.of_length(self, length: Length) -> WordLimit {
  match length {
    :short => @short
    :medium => @medium
    :long => @long
  }
}

pub data Cut { kept: List<Paragraph>, lost: List<Paragraph> }

pub fn cut_to(story: [Paragraph], limit: Size) -> Cut {
  // It keeps whole paragraphs from the top, and they fit.
  claim result.kept + result.lost == story
  claim result.kept.sum(it => it.words) <= limit

  // It only stops at a paragraph that doesn't fit.
  claim if result.lost.first() is some(next) {
    result.kept.sum(it => it.words) + next.words > limit
  }

  count = count_that_fit(story, limit)
  Cut { kept: story[..count], lost: story[count..] }
}

fn count_that_fit(story: [Paragraph], limit: Size) -> Size {
  claim result <= story.size and story[..result].sum(it => it.words) <= limit
  claim result == story.size or story[..result].sum(it => it.words) + story[result].words > limit

  var room = limit
  for i, paragraph in story {
    invariant room == limit - story[..i].sum(it => it.words)

    if paragraph.words > room { return i }
    room -= paragraph.words
  }

  story.size
}

// Nobody loses a paragraph by being given more room.
pub proof fn more_room_keeps_more(story: [Paragraph], less: Size, more: Size) {
  claim if less <= more {
    cut_to(story, less).kept.size <= cut_to(story, more).kept.size
  }
}

// In a tie this is the one nearest to the top, which came closest to being printed.
pub fn Cut.most_serious_loss(self) -> Paragraph? {
  claim (result is none) == @lost.is_empty()
  claim if result is some(worst) {
    @lost.has(worst) and every other in @lost { other.importance.points <= worst.importance.points }
  }

  var worst: Paragraph? = none
  for paragraph in @lost {
    if paragraph.importance.points > (worst?.importance.points else 0) { worst = paragraph }
  }

  worst
}

pub fn words_in(paragraphs: [Paragraph]) -> Int { paragraphs.sum(it => it.words) }
pub fn points_in(paragraphs: [Paragraph]) -> Int { paragraphs.sum(it => it.importance.points) }
pub fn points_kept(story: [Paragraph], limit: Size) -> Int { points_in(cut_to(story, limit).kept) }

// A paragraph earns its points once for each of the three cuts that it survives.
pub fn score(story: [Paragraph], limits: Limits) -> Int {
  Length.all.sum(length => points_kept(story, limits.of_length(length)))
}

// The order that versions are compared with: the most important first, and of equals the shortest.
// It doesn't know the limits, so a version can beat it.
pub fn benchmark(paragraphs: [Paragraph]) -> List<Paragraph> {
  claim is_permutation(result, paragraphs)
  claim every i in 1..result.size {
    result[i - 1].importance.points >= result[i].importance.points
  }

  paragraphs.sorted_by(it => (-it.importance.points, it.words))
}

// Whether the most serious fact lost, which is the short cut's, was no fault of the story's order.
pub fn is_loss_excused(story: [Paragraph], limits: Limits) -> Bool {
  spec named = cut_to(story, limits.short).most_serious_loss()

  // It's excused just when every cut prints as many facts this big as the benchmark's does.
  claim result
    == (named is some(loss)
      and (every length: Length {
        count_as_big(cut_to(story, limits.of_length(length)).kept, loss)
          >= count_as_big(cut_to(benchmark(story), limits.of_length(length)).kept, loss)
      }))

  // Nobody is told that a fact this big had to go, unless the benchmark loses one wherever they do.
  claim if result and named is some(loss) {
    every length: Length {
      if count_as_big(cut_to(story, limits.of_length(length)).lost, loss) > 0 {
        count_as_big(cut_to(benchmark(story), limits.of_length(length)).lost, loss) > 0
      }
    }
  }

  worst = cut_to(story, limits.short).most_serious_loss() else return false
  best = benchmark(story)
  Length.all.all(length => {
    limit = limits.of_length(length)
    count_printed(story, limit, worst.importance) >= count_printed(best, limit, worst.importance)
  })
}

fn count_printed(story: [Paragraph], limit: Size, at_least: Importance) -> Size {
  cut_to(story, limit).kept.count(it => it.importance.points >= at_least.points)
}

spec fn count_as_big(paragraphs: [Paragraph], loss: Paragraph) -> Int {
  paragraphs.count(it => it.importance.points >= loss.importance.points)
}
