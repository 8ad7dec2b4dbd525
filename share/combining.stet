// Gives a person one threshold, from the sittings that they were at.
import ./blend { Percent }
import ./noticing { would_notice }
import ./threshold { Outcome }

// The middle one of the sittings that they finished, or the later of the middle two.
pub fn combined(sittings: [Outcome]) -> Outcome {
  claim (result is :unfinished) == sittings.all(sitting => sitting is :unfinished)
  claim sittings.is_empty() or sittings.has(result)

  // They count as noticing a blend just if they did in most of the sittings that they finished.
  claim every blend: Percent {
    would_notice(result, blend) == is_mostly_noticed(sittings, blend)
  }

  finished = sittings.filter(sitting => sitting is not :unfinished).sorted_by(it => it.rank())
  if finished.is_empty() { return :unfinished }

  middle = finished.size / 2
  prove every blend: Percent {
    would_notice(finished[middle], blend) == is_mostly_noticed(sittings, blend)
  } by {
    noticed_come_first(finished, middle, blend)
    prove finished.count(it => would_notice(it, blend))
      == sittings.count(it => would_notice(it, blend))
  }

  finished[middle]
}

spec fn is_mostly_noticed(sittings: [Outcome], blend: Percent) -> Bool {
  2 * sittings.count(sitting => would_notice(sitting, blend))
    > sittings.count(sitting => sitting is not :unfinished)
}

proof fn noticed_come_first(sorted: [Outcome], at: Int, blend: Percent) {
  require 0 <= at < sorted.size
  require every i in 0..sorted.size {
    every j in 0..i { sorted[j].rank() <= sorted[i].rank() }
  }

  claim would_notice(sorted[at], blend) == (sorted.count(it => would_notice(it, blend)) > at)

  cut = if would_notice(sorted[at], blend) { at + 1 } else { at }
  count_join(sorted[..cut], sorted[cut..], it => would_notice(it, blend))
  if would_notice(sorted[at], blend) {
    prove sorted[..cut].count(it => would_notice(it, blend)) == cut
  } else {
    prove sorted[cut..].count(it => would_notice(it, blend)) == 0
  }
}

pub proof fn one_sitting_stands(sitting: Outcome) { claim combined([sitting]) == sitting }
