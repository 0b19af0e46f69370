// Takes turns at widening a region and ranking its answers, and so ranks those of the whole graph.
//
// The ranking starts over whenever the region has grown, so it repeats its earlier answers. An
// answer that's new never costs less than one that came before it.
//
// The rounds also own the survey, which the widening and the ranking only read.

import ./meters { Meter }
import ./queries { Query }
import ./rankings { Ranking, RankingProgress }
import ./regions { Region }
import ./surveys { Survey }

// A round widens by at least an eighth of all the widening before it, so there are few rounds.
const growth_divisor = 8

pub type Rounds {
  survey: Survey,
  region: Region,
  round: Round,
  widening_steps: Size = 0,
  // It's the region's turn until `widening_steps` gets to this.
  widen_until: Int = 0,
}
  // So a branch is only ever traced by the expansion that found it.
  claim @round.ranking.is_from(@region)

// A ranking of one version of the region, and how much has been ranked by now.
type Round {
  ranking: Ranking,
  version: Int = 0,
  steps: Size = 0,
  // The rounds before this one found every answer that costs less than this.
  found_earlier_below: Int = 0,
  // The region's horizon when it first grew past this version.
  outgrown_at: Int? = none,
}

pub fn Rounds.new(query: Query) -> Rounds {
  claim result.stop_at_ceiling(query)

  Rounds { survey: Survey(query), region: Region(query), round: Round { ranking: Ranking.spent() } }
}

// This runs at every step, and is too long for the compiler to inline unasked. One call on the way
// from `next` to a link makes a search about a tenth slower, which slow/plain_speed.sh would show.
pub inline fn Rounds.step(edit self, query: Query, edit meter: Meter) -> RankingProgress {
  proved require @stop_at_ceiling(query)
  claim @stop_at_ceiling(query)
  claim if result is :exhausted { @is_exhausted(query) }
  claim if result is :found(ranked) { query.limits.keep_cost(ranked.cost) }
  claim every Ranking.step returned progress { result == progress }

  if @survey.take_turn(query, edit meter) { return :searching }
  if @widening_steps < @widen_until and not @region.is_complete {
    @widen(query, edit meter)
  } else if @round.version != @region.version {
    @begin_round(Ranking(@region))
  } else if @can_rank() {
    return @round.step(query, @region, @survey, edit meter)
  } else {
    @plan_widening()
  }

  :searching
}

// Call this when the query's ceiling has been lowered.
pub fn Rounds.heed_ceiling(edit self, query: Query) {
  claim @stop_at_ceiling(query)

  @region.heed_ceiling(query)

  // Ranking the region again, now that it has grown, could take longer than a whole new search.
  if query.limits.rule_out_cost(@round.found_below(@region)) { @begin_round(Ranking.spent()) }
}

inline fn Rounds.widen(edit self, query: Query, edit meter: Meter) {
  @widening_steps += 1
  has_grown = @region.step(query, @survey, edit meter)
  if has_grown and @round.outgrown_at is none { @round.outgrown_at = @region.horizon() }
}

// This seldom runs, but searches take about 2% more instructions if it isn't inlined.
inline fn Rounds.begin_round(edit self, take ranking: Ranking) {
  proved require ranking.is_from(@region)

  found_earlier_below = @round.found_below(@region)
  @round = Round { ranking, version: @region.version, found_earlier_below }
}

// Past the horizon, an answer that the region doesn't hold yet could be the next.
fn Rounds.can_rank(self) -> Bool {
  @region.is_complete or @round.ranking.floor() is some(floor) and floor <= @region.horizon()
}

// Widening for as long as the ranking took keeps the restarts to about half of all the work.
fn Rounds.plan_widening(edit self) {
  @widen_until = @widening_steps + 1 + max(@round.steps, @widening_steps / growth_divisor)
}

inline fn Round.step(
  edit self,
  query: Query,
  region: Region,
  survey: Survey,
  edit meter: Meter,
) -> RankingProgress {
  proved require @ranking.is_from(region)

  @steps += 1
  @ranking.step(query, region, survey, edit meter)
}

// Every answer that the settings allow, and that costs less than this, has been found.
fn Round.found_below(self, region: Region) -> Int {
  held_below = @outgrown_at else if region.is_complete { Int.max_value() } else { region.horizon() }
  max(@found_earlier_below, min(@ranking.floor() else Int.max_value(), held_below))
}

// The region can't grow, the ranking began after it last did, and every family has been tried
// as far as the ceiling.
pub spec fn Rounds.is_exhausted(self, query: Query) -> Bool {
  @region.is_complete and @round.version == @region.version and @round.ranking.is_exhausted(query)
}

// So the ranking can't run into the ceiling while the region still has room to grow.
pub spec fn Rounds.stop_at_ceiling(self, query: Query) -> Bool { @region.stops_at_ceiling(query) }
