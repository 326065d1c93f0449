// Calls solve and salvage from Rust. test/rust.sh puts this file in the built crate's tests.
use stet_spancover::{
    salvage, solve, stet, Cover, Goal, Handover, InvalidInput, Obstacle, Outcome, Pick, Range,
    Salvaged, ShortHandover, Span,
};

const EVENT: Range = Range { start: 0, end: 100 };

fn span(start: i64, end: i64, cost: i64) -> Span {
    Span { start, end, cost }
}

fn range(start: i64, end: i64) -> Range {
    Range { start, end }
}

fn cover_of(spans: &[Span], target: Range, overlap: i64, goal: Goal) -> Cover {
    match solve(spans, &target, overlap, goal, 1) {
        Ok(Outcome::Covered(cover)) => cover,
        other => panic!("expected a cover, and got {other:?}"),
    }
}

#[test]
fn each_goal_gets_its_own_cover() {
    let spans = [span(50, 100, 4), span(0, 60, 5), span(-10, 120, 20)];
    let cheapest = Cover {
        picks: vec![
            Pick { span: 1, portion: range(0, 55) },
            Pick { span: 0, portion: range(55, 100) },
        ],
        handovers: vec![Handover { from: 1, to: 0, at: 55, shared: range(50, 60) }],
        cost: 9,
        irreplaceable: vec![],
    };
    assert_eq!(cover_of(&spans, EVENT, 5, Goal::Cheapest), cheapest);
    assert_eq!(cover_of(&spans, EVENT, 5, Goal::Fewest).picks, [Pick { span: 2, portion: EVENT }]);
}

#[test]
fn the_largest_numbers_are_exact() {
    let (low, high) = (i64::MIN, i64::MAX);
    let spans = [span(low, 1, high), span(-1, 9, high), span(7, high, high)];
    let cover = cover_of(&spans, range(low, high), 2, Goal::Cheapest);
    let portions: Vec<Range> = cover.picks.into_iter().map(|pick| pick.portion).collect();
    assert_eq!(portions, [range(low, 0), range(0, 8), range(8, high)]);
    assert_eq!(cover.cost, 3 * i128::from(high));
    assert_eq!(cover.irreplaceable, [0, 1, 2]);
}

#[test]
fn both_kinds_of_obstacle_arrive() {
    let spans = [span(80, 100, 1), span(28, 60, 1), span(0, 30, 1)];
    let obstacles = vec![
        Obstacle::ShortHandover(ShortHandover { from: 2, to: 1, shared: range(28, 30) }),
        Obstacle::Gap(range(60, 80)),
    ];
    assert_eq!(solve(&spans, &EVENT, 5, Goal::Cheapest, 1).unwrap(), Outcome::Blocked(obstacles));
}

#[test]
fn a_refusal_names_its_span() {
    let spans = [span(0, 100, 1), span(8, 9, -1)];
    let error = solve(&spans, &EVENT, 5, Goal::Cheapest, 1).unwrap_err();
    assert!(matches!(error, stet::Error::Failed(InvalidInput::NegativeCost(1))));
    assert_eq!(error.to_string(), "span 1 has a negative cost");
}

#[test]
fn each_goal_gets_its_own_salvage() {
    let spans = [span(0, 45, 1), span(40, 90, 9), span(30, 49, 2), span(46, 90, 3)];
    let cheapest = Salvaged {
        picks: vec![
            Pick { span: 0, portion: range(0, 37) },
            Pick { span: 2, portion: range(37, 47) },
            Pick { span: 3, portion: range(47, 90) },
        ],
        handovers: vec![Handover { from: 0, to: 2, at: 37, shared: range(30, 45) }],
        cuts: vec![Handover { from: 2, to: 3, at: 47, shared: range(46, 49) }],
        gaps: vec![range(90, 100)],
        cost: 6,
        irreplaceable: vec![0],
    };
    assert_eq!(salvage(&spans, &EVENT, 10, Goal::Cheapest, 1).unwrap(), cheapest);
    assert_eq!(salvage(&spans, &EVENT, 10, Goal::Fewest, 1).unwrap().cost, 10);

    let error = salvage(&spans, &EVENT, -1, Goal::Cheapest, 1).unwrap_err();
    assert!(matches!(error, stet::Error::Failed(InvalidInput::NegativeOverlap)));
}

#[test]
fn both_calls_take_a_step() {
    let unit = 1 << 56;
    let spans = [span(0, 60 * unit, 5), span(50 * unit, 100 * unit, 4)];
    let target = range(0, 100 * unit);
    let outcome = solve(&spans, &target, 5, Goal::Cheapest, 4 * unit).unwrap();
    assert!(matches!(outcome, Outcome::Covered(cover) if cover.handovers[0].at == 56 * unit));

    let salvaged = salvage(&spans, &target, 5, Goal::Cheapest, 9 * unit).unwrap();
    assert_eq!(salvaged.handovers[0].at, 54 * unit);

    let error = solve(&spans, &target, 5, Goal::Cheapest, 0).unwrap_err();
    assert!(matches!(error, stet::Error::Failed(InvalidInput::NonPositiveStep)));
}
