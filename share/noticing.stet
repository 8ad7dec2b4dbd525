// Works out how much of a panel would notice a blend.
import ./blend { Ladder, Mix, Percent }
import ./threshold { Outcome }

// Those who didn't finish are in neither count, since nobody knows what they would notice.
pub data Share { noticing: Int, finished: Int } where 0 <= noticing <= finished

pub fn would_notice(outcome: Outcome, blend: Percent) -> Bool {
  claim result == (outcome is :threshold(weakest) and weakest <= blend)

  match outcome {
    :threshold(weakest) => blend >= weakest
    :not_found | :unfinished => false
  }
}

pub fn share_at(panel: [Outcome], blend: Percent) -> Share {
  claim result.noticing == panel.count(outcome => would_notice(outcome, blend))
  claim result.finished == panel.count(outcome => outcome is not :unfinished)

  var noticing = 0, finished = 0
  for outcome in panel {
    if outcome is :unfinished { continue }
    finished += 1
    if would_notice(outcome, blend) { noticing += 1 }
  }

  Share { noticing, finished }
}

// A stronger blend never looks safer than a weaker one.
pub proof fn stronger_is_noticed_no_less(panel: [Outcome], weaker: Percent, stronger: Percent) {
  require weaker <= stronger
  claim share_at(panel, weaker).noticing <= share_at(panel, stronger).noticing
  claim share_at(panel, weaker).finished == share_at(panel, stronger).finished
  claim share_at(panel, weaker).percent() <= share_at(panel, stronger).percent()
}

// The nearest whole percentage, or 0 if nobody finished.
pub fn Share.percent(self) -> Int {
  claim 0 <= result <= 100
  claim 2 * (result * @finished - 100 * @noticing).abs() <= @finished

  if @finished == 0 { 0 } else { (200 * @noticing + @finished) / (2 * @finished) }
}

// In whole percentages.
pub data Range { low: Int, high: Int }

// Where the share of all customers is likely to be, if the panel is a fair sample of them. This is
// Wilson's 95% interval, which still makes sense when few people taste, or none of them notice.
// It's private because it only holds for a blend that was tasted.
fn Share.likely_range(self) -> Range {
  if @finished == 0 { return Range { low: 0, high: 100 } }

  (size, hits, z) = (F64(@finished), F64(@noticing), 1.96)
  middle = (hits + z * z / 2.0) / (size + z * z)
  reach = z * (hits * (size - hits) / size + z * z / 4.0).sqrt() / (size + z * z)
  Range { low: whole_percent(middle - reach), high: whole_percent(middle + reach) }
}

fn whole_percent(fraction: F64) -> Int { (fraction * 100.0).round().to_int_clamped(0, 100) }

// The likely range for any blend. There's none for the usual water, or beyond the ladder.
pub fn range_at(ladder: Ladder, panel: [Outcome], blend: Mix) -> Range? {
  claim (result is none) == (blend == 0 or blend > ladder[ladder.size - 1])
  claim if ladder.any(rung => rung == blend) { result == share_at(panel, blend).likely_range() }
  claim if 0 < blend < ladder[0] {
    result == Range { low: 0, high: share_at(panel, ladder[0]).likely_range().high }
  }

  claim every round in 1..ladder.size {
    (weaker, stronger) = (ladder[round - 1], ladder[round])
    if weaker < blend < stronger {
      result?.low == share_at(panel, weaker).likely_range().low
        and result?.high == share_at(panel, stronger).likely_range().high
    }
  }

  if blend == 0 { return none }
  round = try ladder.find_where(rung => rung >= blend)
  if ladder[round] == blend {
    tasted_range(panel, blend)
  } else {
    range_below(ladder, panel, round)
  }
}

// The likely range for the blends between this round's and the one before, or the usual water.
// Nobody tasted those, so whoever first noticed this round's might notice all of them, or none.
pub fn range_below(ladder: Ladder, panel: [Outcome], round: Int) -> Range {
  require 0 <= round < ladder.size

  low = if round == 0 { 0 } else { tasted_range(panel, ladder[round - 1]).low }
  Range { low, high: tasted_range(panel, ladder[round]).high }
}

fn tasted_range(panel: [Outcome], rung: Percent) -> Range { share_at(panel, rung).likely_range() }

// The range of a tasted blend that none of this many people noticed.
pub fn unnoticed_range(finished: Size) -> Range { Share { noticing: 0, finished }.likely_range() }

// The proofs below assume this. The interval is worked out in floats, so it's only tested.
pub spec fn interval_rises_with_count(panel: [Outcome]) -> Bool {
  finished = panel.count(outcome => outcome is not :unfinished)
  every fewer: Share {
    every more: Share {
      if fewer.finished == more.finished == finished and fewer.noticing <= more.noticing {
        is_no_lower(more.likely_range(), fewer.likely_range())
      }
    }
  }
}

spec fn is_no_lower(range: Range, other: Range) -> Bool {
  range.low >= other.low and range.high >= other.high
}

proof fn tasted_ranges_rise(ladder: Ladder, panel: [Outcome]) {
  require interval_rises_with_count(panel)
  claim every i in 0..ladder.size {
    every j in 0..=i {
      is_no_lower(tasted_range(panel, ladder[i]), tasted_range(panel, ladder[j]))
    }
  } by {
    stronger_is_noticed_no_less(panel, ladder[j], ladder[i])
  }
}

pub proof fn range_never_falls(ladder: Ladder, panel: [Outcome], weaker: Mix, stronger: Mix) {
  require interval_rises_with_count(panel) and weaker <= stronger
  claim if range_at(ladder, panel, weaker) is some(was)
      and range_at(ladder, panel, stronger) is some(now) {
    is_no_lower(now, was)
  }

  tasted_ranges_rise(ladder, panel)
}

// An untasted blend's range covers that of a tasted one, if no other was tasted between them.
pub proof fn range_covers_neighbors(ladder: Ladder, panel: [Outcome], blend: Mix, neighbor: Mix) {
  require interval_rises_with_count(panel) and ladder.any(rung => rung == neighbor)
  require every rung in ladder { not (blend <= rung < neighbor or neighbor < rung <= blend) }
  claim if range_at(ladder, panel, blend) is some(range) {
    range_at(ladder, panel, neighbor) is some(tasted)
      and range.low <= tasted.low
      and tasted.high <= range.high
  }

  tasted_ranges_rise(ladder, panel)
}
