// Calls solve and salvage from Go. test/go.sh puts this file beside the built package.
package spancover_test

import (
	"errors"
	"math"
	"reflect"
	"testing"

	. "stet/spancover"
)

var event = Range{0, 100}

func expectEqual[T any](t *testing.T, got, want T) {
	t.Helper()
	if !reflect.DeepEqual(got, want) {
		t.Errorf("got %+v, want %+v", got, want)
	}
}

func coverOf(t *testing.T, spans []Span, target Range, overlap Int, goal Goal) Cover {
	t.Helper()
	outcome, err := Solve(spans, target, overlap, goal, 1)
	covered, ok := outcome.(OutcomeCovered)
	if !ok {
		t.Fatalf("expected a cover, and got %+v, %v", outcome, err)
	}
	return covered.Value
}

func TestEachGoalGetsItsOwnCover(t *testing.T) {
	spans := []Span{{50, 100, 4}, {0, 60, 5}, {-10, 120, 20}}
	cheapest := coverOf(t, spans, event, 5, GoalCheapest)
	expectEqual(t, cheapest.Picks, []Pick{{1, Range{0, 55}}, {0, Range{55, 100}}})
	expectEqual(t, cheapest.Handovers, []Handover{{From: 1, To: 0, At: 55, Shared: Range{50, 60}}})
	expectEqual(t, cheapest.Cost, I128FromInt(9))
	expectEqual(t, len(cheapest.Irreplaceable), 0)
	expectEqual(t, coverOf(t, spans, event, 5, GoalFewest).Picks, []Pick{{2, event}})
}

func TestTheLargestNumbersAreExact(t *testing.T) {
	const low, high = math.MinInt64, math.MaxInt64
	spans := []Span{{low, 1, high}, {-1, 9, high}, {7, high, 9}}
	cover := coverOf(t, spans, Range{low, high}, 2, GoalCheapest)
	expectEqual(t, cover.Picks, []Pick{{0, Range{low, 0}}, {1, Range{0, 8}}, {2, Range{8, high}}})
	expectEqual(t, cover.Cost, I128{High: 1, Low: 7})
	expectEqual(t, cover.Irreplaceable, []Int{0, 1, 2})
}

func TestBothKindsOfObstacleArrive(t *testing.T) {
	outcome, err := Solve([]Span{{80, 100, 1}, {28, 60, 1}, {0, 30, 1}}, event, 5, GoalCheapest, 1)
	expectEqual(t, err, nil)
	expectEqual[Outcome](t, outcome, OutcomeBlocked{[]Obstacle{
		ObstacleShortHandover{ShortHandover{From: 2, To: 1, Shared: Range{28, 30}}},
		ObstacleGap{Range{60, 80}},
	}})
}

func TestARefusalNamesItsSpan(t *testing.T) {
	_, err := Solve([]Span{{0, 100, 1}, {8, 9, -1}}, event, 5, GoalCheapest, 1)
	var refusal InvalidInputNegativeCost
	if !errors.As(err, &refusal) {
		t.Fatalf("expected a refusal, and got %v", err)
	}
	expectEqual(t, refusal.Value, 1)
	expectEqual(t, err.Error(), "span 1 has a negative cost")
}

func TestEachGoalGetsItsOwnSalvage(t *testing.T) {
	spans := []Span{{0, 45, 1}, {40, 90, 9}, {30, 49, 2}, {46, 90, 3}}
	cheapest, err := Salvage(spans, event, 10, GoalCheapest, 1)
	expectEqual(t, err, nil)
	expectEqual(t, cheapest, Salvaged{
		Picks:         []Pick{{0, Range{0, 37}}, {2, Range{37, 47}}, {3, Range{47, 90}}},
		Handovers:     []Handover{{From: 0, To: 2, At: 37, Shared: Range{30, 45}}},
		Cuts:          []Handover{{From: 2, To: 3, At: 47, Shared: Range{46, 49}}},
		Gaps:          []Range{{90, 100}},
		Cost:          I128FromInt(6),
		Irreplaceable: []Int{0},
	})

	fewest, _ := Salvage(spans, event, 10, GoalFewest, 1)
	expectEqual(t, fewest.Cost, I128FromInt(10))

	_, err = Salvage(spans, event, -1, GoalCheapest, 1)
	expectEqual(t, err.Error(), "the required overlap is negative")
}

func TestBothCallsTakeAStep(t *testing.T) {
	const unit = 1 << 56
	spans := []Span{{0, 60 * unit, 5}, {50 * unit, 100 * unit, 4}}
	target := Range{0, 100 * unit}
	outcome, err := Solve(spans, target, 5, GoalCheapest, 4*unit)
	expectEqual(t, err, nil)
	expectEqual(t, outcome.(OutcomeCovered).Value.Handovers[0].At, 56*unit)

	salvaged, err := Salvage(spans, target, 5, GoalCheapest, 9*unit)
	expectEqual(t, err, nil)
	expectEqual(t, salvaged.Handovers[0].At, 54*unit)

	_, err = Solve(spans, target, 5, GoalCheapest, 0)
	expectEqual(t, err.Error(), "the step isn't positive")
}
