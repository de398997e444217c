# reconcile
Unions, differences and count changes of sorted lists of identifiers (`u64`), such as parcel numbers. You write an expression, and the package plans the order of its merges, and returns the resulting list with the plan that it used.

Add it to your program with `stet add PATH/TO/THIS/FOLDER lockers/reconcile`.

```stet
import lockers/reconcile

fn main() {
  deposited = reconcile.list("deposited", [1001, 1002, 1002, 1003, 1004])
  collected = reconcile.list("collected", [1001, 1002, 1009])
  returned = reconcile.list("returned", [1004])

  outcome = deposited.minus(collected).minus(returned).evaluate(:counts)
  Console.print("left: {outcome.ids}, excess: {outcome.excess}")
  Console.print("{outcome.plan}")
}
```
```text
left: [1002, 1003], excess: [1009]
#0 = returned (1) + collected (3) by merging network: size 4
#1 = deposited (5) - #0 (4) by merging network: size 2, excess 1
```
examples/lockers.stet is a longer demo: `stet build examples/lockers.stet -o tmp/lockers && tmp/lockers`.

## The calls
`reconcile.list(name, ids)` checks that a list is in ascending order, and returns it as an `Expression`. Otherwise it fails with `Unsorted { name, position }`, where the position, from 0, is that of the first entry that's smaller than the one before it. A list is checked once, and copies of an expression share its lists, so keep it for as many requests as you like.

Expressions nest to any depth. As you evaluate one, you say whether repeats are `:counts`, or count `:once`.

| For an identifier that's `m` times in `a`, and `n` times in `b` | With `:counts` | With `:once`, it's there once if it's |
|-|-|-|
| `a.plus(b)` | `m + n` | in either |
| `a.union(b)` | `max(m, n)` | in either |
| `a.intersection(b)` | `min(m, n)` | in both |
| `a.minus(b)` | `max(m - n, 0)`, with `max(n - m, 0)` in the excess | only in `a`. There's no excess |

- `request.evaluate(repeats)` returns `Outcome { ids, excess, plan }`. Both lists are sorted, and `excess` holds that of all the request's subtractions.
- `before.changes_to(after, repeats)` returns `Comparison { changes, excess, plan }`, with a `Change { id, amount }` for each identifier whose count rose or fell, in order.
- A plan prints as above, and `plan.steps` has the same facts as data.

## How it works
- **Planning** (planning/). A chain of sums, unions or intersections merges its two shortest lists first. A chain of subtractions adds its short lists together, so that a long list is passed over fewer times.
- **Networks** (merging/networks.stet). Lists of similar sizes go a block at a time. A bitonic network interleaves them, an all-pairs network finds the entries that cancel, and masks squeeze those out.
- **Skipping** (merging/skipping.stet). When one list is at least 16 times as long as the other, a galloping search skips or copies whole stretches of it.

These times are in milliseconds, on one core of a shared Xeon, and vary by a third between runs. The programs in bench/ measure them.

| Request, with `:counts` | Two pointers | AVX-512 | AVX2 |
|-|-:|-:|-:|
| Sum of two random lists of 100,000 | 1.4 | 0.23 | 0.55 |
| Difference of the same | 1.3 | 0.35 | 0.54 |
| 10 million deposited + 8 million collected | 65 | 43 | 58 |
| 10 million deposited - 8 million collected - 500,000 returned | 56 | 56 | 75 |
| 10 million deposited & 8 million collected & 1,000 recalled | 70 | 0.7 | 0.7 |

The networks gain most where the lists interleave unpredictably. Where one list is nearly a copy of the other, or a small part of it, a two-pointer merge predicts its branches well, and can be two or three times as fast as the AVX2 networks.

## What's proved, and what's only tested
Proved, for every input:
- `list` accepts exactly the sorted lists, and a refusal gives the position of the first misplaced entry.
- In the rule for one identifier's counts (merging/rules.stet), no count is below zero, or above one with `:once`. In a subtraction of counts, what's kept less the excess is the true difference, and at least one of the two is zero.
- By that rule, the regroupings that the planner is meant to make change neither a count nor the total excess (proved.stet).

Only tested: that the networks, the searches and the planner follow that rule, and so that **every result equals a plain two-pointer merge's**. Generated requests are compared with tests/plain.stet, and their plans are replayed there. test/stress.sh compares results again on optimized builds, with and without AVX-512, on lists of up to a million entries and expressions of up to 600,000 operators. It's also only tested that the merges end and don't panic.
