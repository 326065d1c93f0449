// Calls solve and salvage from C.
#undef NDEBUG
#include <assert.h>

#include "spancover.h"

typedef spancover_OutcomeOrInvalidInput Answer;

// Solves for the target 0..100, with an overlap of 5.
static Answer solve(const spancover_Span spans[3], spancover_Goal goal) {
  return spancover_solve((spancover_SpanSlice){spans, 3}, &(spancover_Range){0, 100}, 5, goal, 1);
}

static spancover_Cover cover_of(Answer answer) {
  assert(answer.kind == spancover_OutcomeOrInvalidInput_ok);
  assert(answer.ok.kind == spancover_Outcome_covered);
  return answer.ok.covered;
}

static bool is_range(spancover_Range range, int64_t start, int64_t end) {
  return range.start == start && range.end == end;
}

static void each_goal_gets_its_own_cover(void) {
  spancover_Span spans[] = {{50, 100, 4}, {0, 60, 5}, {-10, 120, 20}};
  spancover_Cover cheapest = cover_of(solve(spans, spancover_Goal_cheapest));
  assert(cheapest.picks.size == 2 && cheapest.handovers.size == 1);
  assert(cheapest.picks.data[0].span == 1 && is_range(cheapest.picks.data[0].portion, 0, 55));
  assert(cheapest.picks.data[1].span == 0 && is_range(cheapest.picks.data[1].portion, 55, 100));
  assert(cheapest.cost.high == 0 && cheapest.cost.low == 9 && cheapest.irreplaceable.size == 0);

  spancover_Handover handover = cheapest.handovers.data[0];
  assert(handover.from == 1 && handover.to == 0 && handover.at == 55);
  assert(is_range(handover.shared, 50, 60));
  spancover_drop_Cover(&cheapest);

  spancover_Cover fewest = cover_of(solve(spans, spancover_Goal_fewest));
  assert(fewest.picks.size == 1 && fewest.picks.data[0].span == 2);
  spancover_drop_Cover(&fewest);
}

static void a_cost_past_64_bits_is_exact(void) {
  spancover_Span spans[] = {{0, 40, INT64_MAX}, {30, 70, INT64_MAX}, {60, 100, 9}};
  spancover_Cover cover = cover_of(solve(spans, spancover_Goal_cheapest));
  assert(cover.cost.high == 1 && cover.cost.low == 7);
  assert(cover.irreplaceable.size == 3 && cover.irreplaceable.data[2] == 2);
  spancover_drop_Cover(&cover);
}

static void both_kinds_of_obstacle_arrive(void) {
  spancover_Span spans[] = {{80, 100, 1}, {28, 60, 1}, {0, 30, 1}};
  Answer answer = solve(spans, spancover_Goal_cheapest);
  assert(answer.kind == spancover_OutcomeOrInvalidInput_ok);
  assert(answer.ok.kind == spancover_Outcome_blocked && answer.ok.blocked.size == 2);

  spancover_Obstacle first = answer.ok.blocked.data[0], second = answer.ok.blocked.data[1];
  assert(first.kind == spancover_Obstacle_short_handover);
  assert(first.short_handover.from == 2 && first.short_handover.to == 1);
  assert(is_range(first.short_handover.shared, 28, 30));
  assert(second.kind == spancover_Obstacle_gap && is_range(second.gap, 60, 80));
  spancover_drop_Outcome(&answer.ok);
}

static void a_refusal_names_its_span(void) {
  spancover_Span spans[] = {{0, 100, 1}, {0, 50, 1}, {8, 9, -1}};
  Answer answer = solve(spans, spancover_Goal_cheapest);
  assert(answer.kind == spancover_OutcomeOrInvalidInput_failed);
  assert(answer.failed.kind == spancover_InvalidInput_negative_cost);
  assert(answer.failed.negative_cost == 2);
}

static spancover_Salvaged salvage(const spancover_Span spans[4], spancover_Goal goal) {
  spancover_SalvagedOrInvalidInput answer =
      spancover_salvage((spancover_SpanSlice){spans, 4}, &(spancover_Range){0, 100}, 10, goal, 1);
  assert(answer.kind == spancover_SalvagedOrInvalidInput_ok);
  return answer.ok;
}

static void each_goal_gets_its_own_salvage(void) {
  spancover_Span spans[] = {{0, 45, 1}, {40, 90, 9}, {30, 49, 2}, {46, 90, 3}};
  spancover_Salvaged cheapest = salvage(spans, spancover_Goal_cheapest);
  assert(cheapest.picks.size == 3 && is_range(cheapest.picks.data[2].portion, 47, 90));
  assert(cheapest.handovers.size == 1 && is_range(cheapest.handovers.data[0].shared, 30, 45));
  assert(cheapest.cuts.size == 1 && is_range(cheapest.cuts.data[0].shared, 46, 49));
  assert(cheapest.gaps.size == 1 && is_range(cheapest.gaps.data[0], 90, 100));
  assert(cheapest.cost.high == 0 && cheapest.cost.low == 6);
  assert(cheapest.irreplaceable.size == 1 && cheapest.irreplaceable.data[0] == 0);
  spancover_drop_Salvaged(&cheapest);

  spancover_Salvaged fewest = salvage(spans, spancover_Goal_fewest);
  assert(fewest.picks.size == 2 && fewest.cost.low == 10);
  spancover_drop_Salvaged(&fewest);
}

static void both_calls_take_a_step(void) {
  const int64_t unit = INT64_C(1) << 56;
  spancover_Span spans[] = {{0, 60 * unit, 5}, {50 * unit, 100 * unit, 4}};
  spancover_SpanSlice slice = {spans, 2};
  spancover_Range target = {0, 100 * unit};
  spancover_Goal goal = spancover_Goal_cheapest;

  spancover_Cover cover = cover_of(spancover_solve(slice, &target, 5, goal, 4 * unit));
  assert(cover.handovers.data[0].at == 56 * unit);
  spancover_drop_Cover(&cover);

  spancover_SalvagedOrInvalidInput answer = spancover_salvage(slice, &target, 5, goal, 9 * unit);
  assert(answer.kind == spancover_SalvagedOrInvalidInput_ok);
  assert(answer.ok.handovers.data[0].at == 54 * unit);
  spancover_drop_Salvaged(&answer.ok);

  Answer refused = spancover_solve(slice, &target, 5, goal, 0);
  assert(refused.kind == spancover_OutcomeOrInvalidInput_failed);
  assert(refused.failed.kind == spancover_InvalidInput_non_positive_step);
}

static void a_goal_that_does_not_exist_can_be_survived(void) {
  spancover_Span spans[] = {{50, 100, 4}, {0, 60, 5}, {-10, 120, 20}};
  if (spancover_TRY(NULL, solve(spans, 40)) == spancover_RETURNED) assert(!"it took the goal");

  spancover_Cover cover = cover_of(solve(spans, spancover_Goal_cheapest));
  assert(cover.cost.low == 9);
  spancover_drop_Cover(&cover);
}

int main(void) {
  each_goal_gets_its_own_cover();
  a_cost_past_64_bits_is_exact();
  both_kinds_of_obstacle_arrive();
  a_refusal_names_its_span();
  each_goal_gets_its_own_salvage();
  both_calls_take_a_step();
  a_goal_that_does_not_exist_can_be_survived();
}
