// Cutting a story from the bottom, and what that costs. A story is its paragraphs, top first.
part cutting_proofs

import ./entries { Importance, WordLimit }

// `label` is the paragraph's letter, or in a draft its number.
pub data Paragraph { key label: Text, text: Text, words: Size, importance: Importance, note: Text }

pub data Limits { short: WordLimit, medium: WordLimit, long: WordLimit }
  where short < medium and medium < long

pub table Length | label: Str {
  short          | "Short"
  medium         | "Medium"
  long           | "Long"
}

pub fn Limits.of_length(self, length: Length) -> WordLimit {
  // The other claims find their limits with this, so only this one would notice a mix-up.
  claim result == [@short, @medium, @long][Int(length)]

  match length {
    :short => @short
    :medium => @medium
    :long => @long
  }
}

pub data Cut { kept: List<Paragraph>, lost: List<Paragraph> }

pub fn cut_to(story: [Paragraph], limit: Size) -> Cut {
  // It keeps whole paragraphs from the top, and they fit.
  claim result.kept + result.lost == story
  claim result.kept.sum(it => it.words) <= limit

  // It only stops at a paragraph that doesn't fit.
  claim if result.lost.first() is some(next) {
    result.kept.sum(it => it.words) + next.words > limit
  }

  count = count_that_fit(story, limit)
  Cut { kept: story[..count], lost: story[count..] }
}

fn count_that_fit(story: [Paragraph], limit: Size) -> Size {
  claim result <= story.size and story[..result].sum(it => it.words) <= limit
  claim result == story.size or story[..result].sum(it => it.words) + story[result].words > limit

  var room = limit
  for i, paragraph in story {
    invariant room == limit - story[..i].sum(it => it.words)

    if paragraph.words > room { return i }
    room -= paragraph.words
  }

  story.size
}

// Nobody loses a paragraph by being given more room.
pub proof fn more_room_keeps_more(story: [Paragraph], less: Size, more: Size) {
  claim if less <= more {
    cut_to(story, less).kept.size <= cut_to(story, more).kept.size
  }
}

pub fn Cut.most_serious_loss(self) -> Paragraph? {
  claim (result is none) == @lost.is_empty()
  claim if result is some(worst) {
    @lost.has(worst) and every other in @lost { other.importance.points <= worst.importance.points }
  }

  // In a tie it's the one nearest to the top, which came closest to being printed.
  claim if result is some(worst) {
    @lost.first_where(it => it.importance.points >= worst.importance.points) == worst
  }

  var worst: Paragraph? = none
  for paragraph in @lost {
    if paragraph.importance.points > (worst?.importance.points else 0) { worst = paragraph }
  }

  worst
}

// The most serious fact lost at any length.
pub fn worst_loss(story: [Paragraph], limits: Limits) -> Paragraph? {
  claim result?.importance == cut_to(story, limits.short).most_serious_loss()?.importance

  // No cut loses anything more important, and if this is none, no cut loses anything.
  claim every length: Length {
    every lost in cut_to(story, limits.of_length(length)).lost {
      result is some(worst) and lost.importance.points <= worst.importance.points
    }
  }

  // It really was lost, and nothing as important missed more cuts, or as many from nearer the top.
  claim if result is some(worst) {
    any at in 0..story.size { story[at] == worst and is_worst_loss(story, limits, at) }
  }

  // What a longer cut loses has missed the shorter ones too, so the longest cut that loses a fact
  // this big has the worst.
  proof short_cut_loses_most(story, limits)
  biggest = try cut_to(story, limits.short).most_serious_loss()
  limit = if loses_as_big(story, limits.long, biggest) {
    limits.long
  } else if loses_as_big(story, limits.medium, biggest) {
    limits.medium
  } else {
    limits.short
  }

  proof longest_cut_has_worst(story, limits, limit, biggest)
  cut_to(story, limit).most_serious_loss()
}

fn loses_as_big(story: [Paragraph], limit: Size, loss: Paragraph) -> Bool {
  cut_to(story, limit).lost.any(it => it.importance == loss.importance)
}

// Whether paragraph `at` missed a cut, and no other loss ranks above it.
spec fn is_worst_loss(story: [Paragraph], limits: Limits, at: Int) -> Bool {
  (points, missed) = (story[at].importance.points, cuts_missed(story, limits, at))
  missed > 0 and every i, other in story {
    if cuts_missed(story, limits, i) > 0 {
      (other.importance.points, cuts_missed(story, limits, i), -i) <= (points, missed, -at)
    }
  }
}

// This goes by where paragraph `i` ends, and doesn't use `cut_to`.
spec fn cuts_missed(story: [Paragraph], limits: Limits, i: Int) -> Int {
  needed = story[..i + 1].sum(it => it.words)
  [limits.short, limits.medium, limits.long].count(limit => limit < needed)
}

pub fn words_in(paragraphs: [Paragraph]) -> Int { paragraphs.sum(it => it.words) }
pub fn points_in(paragraphs: [Paragraph]) -> Int { paragraphs.sum(it => it.importance.points) }

pub fn points_kept(story: [Paragraph], limit: Size) -> Int {
  claim result == range_list(0, story.size).sum(i => points_within(story, i, limit))
  claim 0 <= result <= story.sum(it => it.importance.points)
  claim (result == story.sum(it => it.importance.points)) == (story.sum(it => it.words) <= limit)

  spec count = cut_to(story, limit).kept.size
  prove every i in 0..story.size { (story[..i + 1].sum(it => it.words) <= limit) == (i < count) }
  prove every n in 0..story.size + 1 {
    range_list(0, n).sum(i => points_within(story, i, limit))
      == story[..min(n, count)].sum(it => it.importance.points)
  }

  points_in(cut_to(story, limit).kept)
}

// What paragraph `i` earns at one length. This goes by where it ends, and doesn't use `cut_to`.
spec fn points_within(story: [Paragraph], i: Int, limit: Int) -> Int {
  if 0 <= i < story.size and story[..i + 1].sum(it => it.words) <= limit {
    story[i].importance.points
  } else {
    0
  }
}

// A paragraph earns its points once for each of the three cuts that it survives.
pub fn score(story: [Paragraph], limits: Limits) -> Int {
  claim result == range_list(0, story.size).sum(i => {
    points_within(story, i, limits.short)
      + points_within(story, i, limits.medium)
      + points_within(story, i, limits.long)
  })

  // Nobody scores below zero, and only a story that loses nothing gets full marks.
  spec full_marks = 3 * story.sum(it => it.importance.points)
  claim 0 <= result <= full_marks
  claim (result == full_marks) == (story.sum(it => it.words) <= limits.short)

  Length.all.sum(length => points_kept(story, limits.of_length(length)))
}

// The order that versions are compared with: the most important first, and of equals the shortest.
// It doesn't know the limits, so a version can beat it.
pub fn benchmark_order(paragraphs: [Paragraph]) -> List<Paragraph> {
  claim is_permutation(result, paragraphs)
  claim every i in 1..result.size {
    result[i - 1].importance.points >= result[i].importance.points
  }

  // Of two that are equally important, the longer never comes first.
  claim every j in 0..result.size {
    every i in 0..j {
      if result[i].importance == result[j].importance { result[i].words <= result[j].words }
    }
  }

  paragraphs.sorted_by(it => (-it.importance.points, it.words))
}

// What that order scores. The screens and the replies call this number just "benchmark".
pub fn benchmark_score(paragraphs: [Paragraph], limits: Limits) -> Int {
  score(benchmark_order(paragraphs), limits)
}

// Whether the most serious fact lost was no fault of the story's order.
pub fn is_loss_excused(story: [Paragraph], limits: Limits) -> Bool {
  // Only the loss's importance matters here, and no cut loses anything bigger than the short one.
  spec biggest = cut_to(story, limits.short).most_serious_loss()

  // It's excused just when every cut prints as many facts this big as the benchmark's does.
  claim result
    == (biggest is some(loss)
      and (every length: Length {
        count_as_big(cut_to(story, limits.of_length(length)).kept, loss)
          >= count_as_big(cut_to(benchmark_order(story), limits.of_length(length)).kept, loss)
      }))

  // Nobody is told that a fact this big had to go, unless the benchmark loses one wherever they do.
  claim if result and biggest is some(loss) {
    every length: Length {
      if count_as_big(cut_to(story, limits.of_length(length)).lost, loss) > 0 {
        count_as_big(cut_to(benchmark_order(story), limits.of_length(length)).lost, loss) > 0
      }
    }
  }

  worst = worst_loss(story, limits) else return false
  best = benchmark_order(story)
  Length.all.all(length => {
    limit = limits.of_length(length)
    count_printed(story, limit, worst.importance) >= count_printed(best, limit, worst.importance)
  })
}

fn count_printed(story: [Paragraph], limit: Size, at_least: Importance) -> Size {
  cut_to(story, limit).kept.count(it => it.importance.points >= at_least.points)
}

spec fn count_as_big(paragraphs: [Paragraph], loss: Paragraph) -> Int {
  paragraphs.count(it => it.importance.points >= loss.importance.points)
}
