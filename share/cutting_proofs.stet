// Proves that the right loss is named, and that an excuse is never given for one that a better
// order would have avoided.
part of cutting

// `limit` is the longest of the three that loses a fact as important as `biggest`.
proof fn longest_cut_has_worst(
  story: [Paragraph],
  limits: Limits,
  limit: Size,
  biggest: Paragraph,
) {
  require cut_to(story, limits.short).most_serious_loss() == biggest
  require limit == limits.short or limit == limits.medium or limit == limits.long
  require loses_as_big(story, limit, biggest)
  require limit >= limits.medium or not loses_as_big(story, limits.medium, biggest)
  require limit >= limits.long or not loses_as_big(story, limits.long, biggest)
  claim cut_to(story, limit).most_serious_loss() is some(worst)
    and worst.importance == biggest.importance
    and (any at in 0..story.size { story[at] == worst and is_worst_loss(story, limits, at) })

  lost_by_place(story, limits.short)
  lost_by_place(story, limits.medium)
  lost_by_place(story, limits.long)
  cut = cut_to(story, limit)
  worst = cut.most_serious_loss() else return
  prove cut_to(story, limits.short).lost.has(worst)
  prove worst.importance == biggest.importance
  place = cut.lost.find_where(it => it.importance.points >= worst.importance.points) else return
  at = cut.kept.size + place
  prove story[at] == worst
  prove every i in cut.kept.size..at { story[i].importance.points < worst.importance.points }
  prove every i in 0..story.size {
    if cuts_missed(story, limits, i) > 0 { story[i].importance.points <= worst.importance.points }
  }

  prove every i in 0..story.size {
    if story[i].importance == worst.importance {
      cuts_missed(story, limits, i) <= cuts_missed(story, limits, at)
    }
  }

  prove every i in 0..at {
    if story[i].importance == worst.importance {
      cuts_missed(story, limits, i) < cuts_missed(story, limits, at)
    }
  }

  prove is_worst_loss(story, limits, at)
}

proof fn short_cut_loses_most(story: [Paragraph], limits: Limits) {
  claim every length: Length {
    every lost in cut_to(story, limits.of_length(length)).lost {
      cut_to(story, limits.short).most_serious_loss() is some(worst)
        and lost.importance.points <= worst.importance.points
    }
  }
}

// A cut loses just the paragraphs that end past its limit.
proof fn lost_by_place(story: [Paragraph], limit: Size) {
  spec cut = cut_to(story, limit)
  claim cut.lost == story[cut.kept.size..]
  claim every i in 0..story.size {
    (limit < story[..i + 1].sum(it => it.words)) == (i >= cut.kept.size)
  }

  claim every i in cut.kept.size..story.size { cut.lost.has(story[i]) }
}

// If a loss is excused, no cut loses a fact that big which would have fitted in place of the lesser
// paragraphs that it printed. This doesn't mention the benchmark, so it fails if that's a poor one.
pub proof fn excused_loss_had_no_room(story: [Paragraph], limits: Limits, length: Length) {
  spec limit = limits.of_length(length)
  spec cut = cut_to(story, limit)
  claim if is_loss_excused(story, limits) and worst_loss(story, limits) is some(worst) {
    every lost in cut.lost {
      if lost.importance.points >= worst.importance.points {
        words_as_big(cut.kept, worst) + lost.words > limit
      }
    }
  }

  if is_loss_excused(story, limits) and worst_loss(story, limits) is some(worst) {
    best = cut_to(benchmark_order(story), limit)
    prove every lost in cut.lost {
      if lost.importance.points >= worst.importance.points {
        words_as_big(cut.kept, worst) + lost.words > limit
      }
    } by {
      no_room_for_another(cut, best, limit, worst, lost)
    }
  }
}

spec fn words_as_big(paragraphs: [Paragraph], loss: Paragraph) -> Int {
  paragraphs.sum(it => if it.importance.points >= loss.importance.points { it.words } else { 0 })
}

// `best` is the benchmark's cut of the same paragraphs.
proof fn no_room_for_another(cut: Cut, best: Cut, limit: Int, worst: Paragraph, lost: Paragraph) {
  spec level = worst.importance.points

  require is_permutation(best.kept + best.lost, cut.kept + cut.lost)
  require cut.lost.has(lost) and lost.importance.points == level
  require every other in cut.lost { other.importance.points <= level }
  require count_as_big(cut.kept, worst) >= count_as_big(best.kept, worst)
  require cut.kept.sum(it => it.words) <= limit
  require if best.lost.first() is some(next) {
    best.kept.sum(it => it.words) + next.words > limit
      and (every kept in best.kept { may_precede(kept, next) })
      and (every other in best.lost { may_precede(next, other) })
  }

  claim words_as_big(cut.kept, worst) + lost.words > limit

  permutation_sum(
    best.kept + best.lost,
    cut.kept + cut.lost,
    it => if it.importance.points >= level { 1 } else { 0 },
  )
  prove count_as_big(cut.lost, worst) > 0
  prove count_as_big(best.lost, worst) > 0
  next = best.lost[0]
  prove next.importance.points >= level

  // The version printed every greater fact, so the benchmark has room for those too.
  permutation_sum(best.kept + best.lost, cut.kept + cut.lost, it => words_above(it, level))
  prove cut.lost.sum(it => words_above(it, level)) == 0
  prove cut.kept.sum(it => words_above(it, level)) <= limit
  prove best.lost.sum(it => words_above(it, level)) >= words_above(next, level)
  prove if next.importance.points > level {
    best.kept.sum(it => words_above(it, level)) == best.kept.sum(it => it.words)
  }

  prove next.importance.points == level

  // The benchmark has printed every saving that there is, so the version can't have found more.
  permutation_sum(best.kept + best.lost, cut.kept + cut.lost, it => saving(it, next))
  prove best.lost.sum(it => saving(it, next)) == 0
  prove cut.lost.sum(it => saving(it, next)) >= saving(lost, next)
  savings_add_up(best.kept, next)
  savings_add_up(cut.kept, next)
  prove words_as_big(best.kept, next) == best.kept.sum(it => it.words)
  prove count_as_big(cut.kept, next) * next.words >= count_as_big(best.kept, next) * next.words
}

spec fn may_precede(a: Paragraph, b: Paragraph) -> Bool {
  a.importance.points > b.importance.points or (a.importance == b.importance and a.words <= b.words)
}

spec fn words_above(paragraph: Paragraph, level: Int) -> Int {
  if paragraph.importance.points > level { paragraph.words } else { 0 }
}

// How much shorter this is than `next`, if it goes before `next` in the benchmark.
spec fn saving(paragraph: Paragraph, next: Paragraph) -> Int {
  if may_precede(paragraph, next) { next.words - paragraph.words } else { 0 }
}

proof fn savings_add_up(paragraphs: [Paragraph], next: Paragraph) {
  spec total = count_as_big(paragraphs, next) * next.words - words_as_big(paragraphs, next)
  claim paragraphs.sum(it => saving(it, next)) >= total
  claim if every it in paragraphs { may_precede(it, next) } {
    paragraphs.sum(it => saving(it, next)) == total
  }

  if paragraphs.size > 0 { savings_add_up(paragraphs[..paragraphs.size - 1], next) }
}
