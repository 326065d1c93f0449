"""Calls solve and salvage from Python. The proofs stop at the code that copies values in and out."""
import unittest
from concurrent.futures import ThreadPoolExecutor

from stet_spancover import (
    Cover, Goal, Handover, InvalidArgument, InvalidInput, Obstacle, Outcome, Pick, Range,
    Salvaged, ShortHandover, Span, salvage, solve,
)

EVENT = Range(start=0, end=100)
SPANS = [Span(start=50, end=100, cost=4), Span(start=0, end=60, cost=5), Span(-10, 120, 20)]
LOW, HIGH = -2**63, 2**63 - 1


class Solve(unittest.TestCase):
    def test_the_default_goal_is_the_cheapest_cover(self):
        self.assertEqual(solve(SPANS, EVENT, 5), Outcome.covered(Cover(
            picks=[Pick(span=1, portion=Range(0, 55)), Pick(span=0, portion=Range(55, 100))],
            handovers=[Handover(from_=1, to=0, at=55, shared=Range(50, 60))],
            cost=9,
            irreplaceable=[],
        )))

    def test_the_fewest_spans_can_be_asked_for(self):
        cover = Cover(picks=[Pick(2, EVENT)], handovers=[], cost=20, irreplaceable=[])
        self.assertEqual(solve(SPANS, EVENT, 5, Goal.fewest), Outcome.covered(cover))

    def test_both_kinds_of_obstacle_arrive(self):
        spans = [Span(80, 100, 1), Span(28, 60, 1), Span(0, 30, 1)]
        self.assertEqual(solve(spans, EVENT, 5), Outcome.blocked([
            Obstacle.short_handover(ShortHandover(from_=2, to=1, shared=Range(28, 30))),
            Obstacle.gap(Range(60, 80)),
        ]))

    def test_no_spans_leave_one_gap(self):
        self.assertEqual(solve([], EVENT, 0), Outcome.blocked([Obstacle.gap(EVENT)]))

    def test_the_largest_numbers_are_exact(self):
        spans = [Span(LOW, 1, HIGH), Span(-1, 9, HIGH), Span(7, HIGH, HIGH)]
        self.assertEqual(solve(spans, Range(LOW, HIGH), 2), Outcome.covered(Cover(
            picks=[Pick(0, Range(LOW, 0)), Pick(1, Range(0, 8)), Pick(2, Range(8, HIGH))],
            handovers=[Handover(0, 1, 0, Range(-1, 1)), Handover(1, 2, 8, Range(7, 9))],
            cost=3 * HIGH,
            irreplaceable=[0, 1, 2],
        )))

    def test_a_refusal_is_raised_with_its_case_and_message(self):
        for spans, target, overlap, case, message in [
            ([], Range(1, 0), 0, "backward_target", "the target ends before it starts"),
            ([], EVENT, -1, "negative_overlap", "the required overlap is negative"),
            (SPANS + [Span(9, 8, 1)], EVENT, 0, "backward_span", "span 3 ends before it starts"),
            (SPANS + [Span(8, 9, -1)], EVENT, 0, "negative_cost", "span 3 has a negative cost"),
        ]:
            with self.subTest(case):
                with self.assertRaises(InvalidInput) as raised:
                    solve(spans, target, overlap)
                self.assertEqual((raised.exception.name, str(raised.exception)), (case, message))

    def test_a_number_is_never_rounded_or_wrapped_to_fit(self):
        with self.assertRaises(InvalidArgument):
            solve([Span(0, HIGH + 1, 1)], EVENT, 0)
        with self.assertRaises(TypeError):
            solve([Span(0, 99.5, 1)], EVENT, 0)

    def test_a_goal_that_does_not_exist_fails_only_its_call(self):
        with self.assertRaises(TypeError):
            solve(SPANS, EVENT, 5, 40)
        self.assertEqual(salvage(SPANS, EVENT, 5).cost, 9)

    def test_threads_that_call_at_once_get_their_own_answers(self):
        def cost_of_chain(count):
            links = [Span(10 * i, 10 * i + 12, 3) for i in range(count)]
            match solve(links, Range(0, 10 * count), 2):
                case Outcome.covered(cover):
                    return cover.cost

        counts = range(5000, 5032)
        with ThreadPoolExecutor(4) as pool:
            self.assertEqual(list(pool.map(cost_of_chain, counts)), [3 * n for n in counts])


class Salvage(unittest.TestCase):
    def test_each_goal_gets_its_own_salvage(self):
        spans = [Span(0, 45, 1), Span(40, 90, 9), Span(30, 49, 2), Span(46, 90, 3)]
        self.assertEqual(salvage(spans, EVENT, 10), Salvaged(
            picks=[Pick(0, Range(0, 37)), Pick(2, Range(37, 47)), Pick(3, Range(47, 90))],
            handovers=[Handover(0, 2, 37, Range(30, 45))],
            cuts=[Handover(2, 3, 47, Range(46, 49))],
            gaps=[Range(90, 100)],
            cost=6,
            irreplaceable=[0],
        ))
        self.assertEqual(salvage(spans, EVENT, 10, Goal.fewest).cost, 10)

    def test_the_largest_numbers_are_exact(self):
        spans = [Span(LOW + 1, 1, HIGH), Span(-1, HIGH - 1, HIGH)]
        answer = salvage(spans, Range(LOW, HIGH), HIGH)
        self.assertEqual(answer.cuts, [Handover(0, 1, 0, Range(-1, 1))])
        self.assertEqual(answer.gaps, [Range(LOW, LOW + 1), Range(HIGH - 1, HIGH)])
        self.assertEqual(answer.cost, 2 * HIGH)

    def test_a_refusal_is_raised(self):
        with self.assertRaisesRegex(InvalidInput, "span 3 has a negative cost"):
            salvage(SPANS + [Span(8, 9, -1)], EVENT, 0)


class Step(unittest.TestCase):
    def test_both_calls_take_a_step(self):
        match solve(SPANS, EVENT, 5, step=4):
            case Outcome.covered(cover):
                self.assertEqual(cover.handovers, [Handover(1, 0, 56, Range(50, 60))])
            case other:
                self.fail(other)
        self.assertEqual(salvage(SPANS, EVENT, 5, step=9).handovers[0].at, 54)

    def test_a_step_can_be_as_large_as_a_position(self):
        spans = [Span(LOW, LOW + 9, 1), Span(LOW + 1, HIGH, 1)]
        self.assertEqual(salvage(spans, Range(LOW, HIGH), 2, step=HIGH).handovers[0].at, -HIGH)

    def test_a_step_below_1_is_refused(self):
        for call in solve, salvage:
            with self.assertRaisesRegex(InvalidInput, "the step isn't positive"):
                call([], Range(7, 7), 5, step=0)


unittest.main()
