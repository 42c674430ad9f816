// Proves that an excuse is never given for a loss that a better order would have avoided.
part of cutting

// If a loss is excused, no cut loses a fact that big which would have fitted in place of the lesser
// paragraphs that it printed. This doesn't mention the benchmark, so it fails if that's a poor one.
pub proof fn excused_loss_had_no_room(story: [Paragraph], limits: Limits, length: Length) {
  spec limit = limits.of_length(length)
  spec cut = cut_to(story, limit)
  claim if is_loss_excused(story, limits) and worst_loss(story, limits) is some(worst) {
    every lost in cut.lost {
      if lost.importance.points >= worst.importance.points {
        words_as_big(cut.kept, worst) + lost.words > limit
      }
    }
  }

  if is_loss_excused(story, limits) and worst_loss(story, limits) is some(worst) {
    best = cut_to(benchmark(story), limit)
    prove every lost in cut.lost {
      if lost.importance.points >= worst.importance.points {
        words_as_big(cut.kept, worst) + lost.words > limit
      }
    } by {
      no_room_for_another(cut, best, limit, worst, lost)
    }
  }
}

spec fn words_as_big(paragraphs: [Paragraph], loss: Paragraph) -> Int {
  paragraphs.sum(it => if it.importance.points >= loss.importance.points { it.words } else { 0 })
}

// `best` is the benchmark's cut of the same paragraphs.
proof fn no_room_for_another(cut: Cut, best: Cut, limit: Int, worst: Paragraph, lost: Paragraph) {
  spec level = worst.importance.points

  require is_permutation(best.kept + best.lost, cut.kept + cut.lost)
  require cut.lost.has(lost) and lost.importance.points == level
  require every other in cut.lost { other.importance.points <= level }
  require count_as_big(cut.kept, worst) >= count_as_big(best.kept, worst)
  require cut.kept.sum(it => it.words) <= limit
  require if best.lost.first() is some(next) {
    best.kept.sum(it => it.words) + next.words > limit
      and (every kept in best.kept { may_precede(kept, next) })
      and (every other in best.lost { may_precede(next, other) })
  }

  claim words_as_big(cut.kept, worst) + lost.words > limit

  permutation_sum(
    best.kept + best.lost,
    cut.kept + cut.lost,
    it => if it.importance.points >= level { 1 } else { 0 },
  )
  prove count_as_big(cut.lost, worst) > 0
  prove count_as_big(best.lost, worst) > 0
  next = best.lost[0]
  prove next.importance.points >= level

  // The version printed every greater fact, so the benchmark has room for those too.
  permutation_sum(best.kept + best.lost, cut.kept + cut.lost, it => words_above(it, level))
  prove cut.lost.sum(it => words_above(it, level)) == 0
  prove cut.kept.sum(it => words_above(it, level)) <= limit
  prove best.lost.sum(it => words_above(it, level)) >= words_above(next, level)
  prove if next.importance.points > level {
    best.kept.sum(it => words_above(it, level)) == best.kept.sum(it => it.words)
  }

  prove next.importance.points == level

  // The benchmark has printed every saving that there is, so the version can't have found more.
  permutation_sum(best.kept + best.lost, cut.kept + cut.lost, it => saving(it, next))
  prove best.lost.sum(it => saving(it, next)) == 0
  prove cut.lost.sum(it => saving(it, next)) >= saving(lost, next)
  savings_add_up(best.kept, next)
  savings_add_up(cut.kept, next)
  prove words_as_big(best.kept, next) == best.kept.sum(it => it.words)
  prove count_as_big(cut.kept, next) * next.words >= count_as_big(best.kept, next) * next.words
}

spec fn may_precede(a: Paragraph, b: Paragraph) -> Bool {
  a.importance.points > b.importance.points or (a.importance == b.importance and a.words <= b.words)
}

spec fn words_above(paragraph: Paragraph, level: Int) -> Int {
  if paragraph.importance.points > level { paragraph.words } else { 0 }
}

// How much shorter this is than `next`, if it goes before `next` in the benchmark.
spec fn saving(paragraph: Paragraph, next: Paragraph) -> Int {
  if may_precede(paragraph, next) { next.words - paragraph.words } else { 0 }
}

proof fn savings_add_up(paragraphs: [Paragraph], next: Paragraph) {
  spec total = count_as_big(paragraphs, next) * next.words - words_as_big(paragraphs, next)
  claim paragraphs.sum(it => saving(it, next)) >= total
  claim if every it in paragraphs { may_precede(it, next) } {
    paragraphs.sum(it => saving(it, next)) == total
  }

  if paragraphs.size > 0 { savings_add_up(paragraphs[..paragraphs.size - 1], next) }
}
