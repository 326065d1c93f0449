// Calls solve and salvage from JavaScript. test/javascript.sh puts this file beside each build's
// index.js.
import assert from "node:assert/strict";
import test from "node:test";
import { InvalidArgument, InvalidInput, salvage, solve } from "./index.js";

const span = (start, end, cost = 1) => ({ start, end, cost });
const range = (start, end) => ({ start, end });

const event = range(0, 100);
const spans = [span(50, 100, 4), span(0, 60, 5), span(-10, 120, 20)];
const high = Number.MAX_SAFE_INTEGER;

test("the default goal is the cheapest cover", () => {
  assert.deepEqual(solve(spans, event, 5), {
    tag: "covered",
    value: {
      picks: [{ span: 1, portion: range(0, 55) }, { span: 0, portion: range(55, 100) }],
      handovers: [{ from: 1, to: 0, at: 55, shared: range(50, 60) }],
      cost: 9,
      irreplaceable: [],
    },
  });
});

test("the fewest spans can be asked for", () => {
  assert.deepEqual(solve(spans, event, 5, "fewest").value.picks, [{ span: 2, portion: event }]);
});

test("a goal that doesn't exist fails only its call", () => {
  assert.throws(() => solve(spans, event, 5, 40), InvalidArgument);
  assert.equal(solve(spans, event, 5).value.cost, 9);
});

test("both kinds of obstacle arrive", () => {
  assert.deepEqual(solve([span(80, 100), span(28, 60), span(0, 30)], event, 5), {
    tag: "blocked",
    value: [
      { tag: "short_handover", value: { from: 2, to: 1, shared: range(28, 30) } },
      { tag: "gap", value: range(60, 80) },
    ],
  });
});

test("sums that a number can't hold are exact", () => {
  const chain = [span(-high, -3, high), span(-6, high - 1, high), span(high - 4, high, high)];
  const cover = solve(chain, range(-high, high), 3).value;
  assert.deepEqual(cover.handovers.map((handover) => handover.at), [-5, high - 3]);
  assert.equal(cover.cost, 3n * BigInt(high));
  assert.deepEqual(cover.irreplaceable, [0, 1, 2]);
});

test("a position is never rounded or wrapped to fit", () => {
  assert.throws(() => solve([span(0, 99.5)], event, 0), InvalidArgument);
  assert.throws(() => solve([span(0, 2 ** 53)], event, 0), InvalidArgument);
  assert.throws(() => solve([span(0, 2n ** 63n)], event, 0), InvalidArgument);
});

test("positions can be nanoseconds since 1970", () => {
  const at = (seconds) => 1_800_000_000_000_000_001n + BigInt(seconds) * 1_000_000_000n;
  const recordings = [span(at(0), at(60)), span(at(50), at(100))];
  assert.deepEqual(solve(recordings, range(at(0), at(100)), 5e9).value.handovers, [
    { from: 0, to: 1, at: at(55), shared: range(at(50), at(60)) },
  ]);
  assert.deepEqual(solve(recordings, range(at(0), at(120)), 5e9).value, [
    { tag: "gap", value: range(at(100), at(120)) },
  ]);
});

// Moves each position in a puzzle or an answer, and gives it as a number if that can hold it.
function moved(value, distance) {
  if (typeof value !== "object") return value;
  if (Array.isArray(value)) return value.map((item) => moved(item, distance));
  return Object.fromEntries(Object.entries(value).map(([name, field]) => {
    if (!["start", "end", "at"].includes(name)) return [name, moved(field, distance)];
    const position = BigInt(field) + distance;
    return [name, Number.isSafeInteger(Number(position)) ? Number(position) : position];
  }));
}

test("moving a puzzle anywhere in 64 bits moves its answer with it", () => {
  let seed = 1;
  const below = (limit) => (seed = seed * 48271 % 2147483647) % limit;

  // A puzzle lies within -20..20, so it's tried at both limits, and across each power of two.
  const distances = [-(2n ** 63n) + 20n, 2n ** 63n - 21n];
  for (let bits = 0n; bits < 63n; bits++) distances.push(-(2n ** bits), 2n ** bits);

  const target = range(-12, 12);
  const seen = new Set();
  for (let round = 0; round < 50; round++) {
    const drawn = [-16, -10, -4, 2, 8]
      .map((near) => span(near - below(5), near + 4 + below(9), below(5)));
    const overlap = below(5);
    const answer = solve(drawn, target, overlap);
    for (const { tag } of answer.tag === "blocked" ? answer.value : [answer]) seen.add(tag);
    for (const distance of distances) {
      assert.deepEqual(
        solve(moved(drawn, distance), moved(target, distance), overlap),
        moved(answer, distance),
      );
    }
  }

  assert.deepEqual(seen, new Set(["covered", "gap", "short_handover"]));
});

test("a refusal is thrown with its case, its span and its message", () => {
  assert.throws(() => solve([], event, -1), InvalidInput);
  assert.throws(() => solve([...spans, span(8, 9, -1)], event, 0), {
    tag: "negative_cost",
    value: 3,
    message: "span 3 has a negative cost",
  });
});

const scraps = [span(0, 45, 1), span(40, 90, 9), span(30, 49, 2), span(46, 90, 3)];

test("each goal gets its own salvage", () => {
  assert.deepEqual(salvage(scraps, event, 10), {
    picks: [
      { span: 0, portion: range(0, 37) },
      { span: 2, portion: range(37, 47) },
      { span: 3, portion: range(47, 90) },
    ],
    handovers: [{ from: 0, to: 2, at: 37, shared: range(30, 45) }],
    cuts: [{ from: 2, to: 3, at: 47, shared: range(46, 49) }],
    gaps: [range(90, 100)],
    cost: 6,
    irreplaceable: [0],
  });
  assert.equal(salvage(scraps, event, 10, "fewest").cost, 10);
});

test("a salvage is exact anywhere in 64 bits", () => {
  const answer = salvage(scraps, event, 10);
  for (const distance of [-(2n ** 63n), -(2n ** 53n) - 47n, 2n ** 53n - 47n, 2n ** 63n - 101n]) {
    assert.deepEqual(
      salvage(moved(scraps, distance), moved(event, distance), 10),
      moved(answer, distance),
    );
  }

  const dearest = 2n ** 63n - 1n;
  assert.equal(salvage([span(0, 9, dearest), span(20, 30, dearest)], event, 0).cost, 2n * dearest);
});

test("a salvage is refused in the same way", () => {
  assert.throws(() => salvage([span(8, 9, -1)], event, 0), { tag: "negative_cost", value: 0 });
});

test("both calls take a step, after the goal", () => {
  assert.equal(solve(spans, event, 5, "cheapest", 4).value.handovers[0].at, 56);
  assert.equal(salvage(spans, event, 5, "cheapest", 9).handovers[0].at, 54);
  for (const call of [solve, salvage]) {
    assert.throws(() => call([], range(7, 7), 5, "cheapest", 0), {
      tag: "non_positive_step",
      message: "the step isn't positive",
    });
  }
});

test("a step is exact anywhere in 64 bits", () => {
  for (const step of [2n, 3n, 4n, 7n, 12n]) {
    const answer = salvage(scraps, event, 10, "cheapest", step);
    for (const near of [-(2n ** 63n), -(2n ** 53n) - 47n, 2n ** 53n - 47n, 2n ** 63n - 101n]) {
      const distance = near / step * step;
      assert.deepEqual(
        salvage(moved(scraps, distance), moved(event, distance), 10, "cheapest", step),
        moved(answer, distance),
      );
    }
  }
});

test("a step can be as large as a position", () => {
  for (const step of [2n ** 53n + 1n, 2n ** 62n + 1n, 2n ** 63n - 1n]) {
    const recordings = [span(-step - 1n, -step + 9n), span(-step, 9), span(-1, 100)];
    const target = range(-step - 1n, 100);
    for (const answer of [
      solve(recordings, target, 2, "cheapest", step).value,
      salvage(recordings, target, 2, "cheapest", step),
    ]) {
      assert.deepEqual(answer.handovers.map((handover) => handover.at), [-step, 0]);
    }
  }
});
