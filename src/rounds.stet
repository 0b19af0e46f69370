// Takes turns at widening a region and ranking its answers, and so ranks those of the whole graph.
//
// The ranking starts over whenever the region has grown, so it repeats its earlier answers. An
// answer that's new never costs less than one that came before it.
//
// The rounds also own the survey, which the widening and the ranking only read.

import ./meters { Meter }
import ./queries { Query }
import ./rankings { Ranking, RankingProgress }
import ./regions { Region }
import ./surveys { Survey }

// A round widens by at least an eighth of all the widening before it, so there are few rounds.
const growth_divisor = 8

pub type Rounds {
  survey: Survey,
  region: Region,
  ranking: Ranking,
  // The region's size when this ranking began, which is also when the region was last marked.
  ranked_size: Int = 0,
  // The rankings before this one found every answer that costs less than this.
  found_earlier_below: Int = 0,
  ranking_steps: Size = 0,
  widening_steps: Size = 0,
  // It's the region's turn until `widening_steps` gets to this.
  widen_until: Int = 0,
}

pub fn Rounds.new(query: Query) -> Rounds {
  claim result.stop_at_ceiling(query)

  Rounds { survey: Survey(query), region: Region(query), ranking: Ranking.spent() }
}

// This runs at every step, and is too long for the compiler to inline unasked. One call on the way
// from `next` to a link makes a search about a tenth slower, which slow/plain_speed.sh would show.
pub inline fn Rounds.step(edit self, query: Query, edit meter: Meter) -> RankingProgress {
  proved require @stop_at_ceiling(query)
  claim @stop_at_ceiling(query)
  claim if result is :exhausted { @is_exhausted(query) }
  claim if result is :found(ranked) { query.limits.keep_cost(ranked.cost) }
  claim every Ranking.step returned progress { result == progress }

  if @survey.take_turn(query, edit meter) { return :searching }
  if @widening_steps < @widen_until and not @region.is_complete {
    @widening_steps += 1
    @region.step(query, @survey, edit meter)
  } else if @ranked_size != @region.size {
    @found_earlier_below = @found_below()
    @region.mark()
    @ranking = Ranking(@region)
    @ranked_size = @region.size
    @ranking_steps = 0
  } else if @region.is_complete or @ranking.floor() is some(floor) and floor <= @region.horizon() {
    @ranking_steps += 1
    return @ranking.step(query, @region, @survey, edit meter)
  } else {
    // Widening for as long as the ranking took keeps the restarts to about half of all the work.
    @widen_until = @widening_steps + 1 + max(@ranking_steps, @widening_steps / growth_divisor)
  }

  :searching
}

// Call this when the query's ceiling has been lowered.
pub fn Rounds.heed_ceiling(edit self, query: Query) {
  claim @stop_at_ceiling(query)

  @region.heed_ceiling(query)

  // Ranking the region again, now that it has grown, could take longer than a whole new search.
  if query.limits.rule_out_cost(@found_below()) {
    @ranking = Ranking.spent()
    @ranked_size = @region.size
  }
}

// Every answer that the settings allow, and that costs less than this, has been found.
fn Rounds.found_below(self) -> Int {
  max(@found_earlier_below, min(@ranking.floor() else Int.max_value(), @region.marked_horizon()))
}

// The region can't grow, the ranking began after it last did, and every family has been tried
// as far as the ceiling.
pub spec fn Rounds.is_exhausted(self, query: Query) -> Bool {
  @region.is_complete and @ranked_size == @region.size and @ranking.is_exhausted(query)
}

// So the ranking can't run into the ceiling while the region still has room to grow.
pub spec fn Rounds.stop_at_ceiling(self, query: Query) -> Bool { @region.stops_at_ceiling(query) }
