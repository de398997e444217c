# reconcile
Unions, differences and count changes of sorted lists of identifiers (`u64`), such as parcel numbers. You write an expression, and the package plans the order of its merges, and returns the resulting list with the plan that it used.

Add it to your program with `stet add PATH/TO/THIS/FOLDER lockers/reconcile`.

```stet
import lockers/reconcile

fn main() {
  deposited = reconcile.list("deposited", [1001, 1002, 1002, 1003, 1004])
  collected = reconcile.list("collected", [1001, 1002, 1009])
  returned = reconcile.list("returned", [1004])

  outcome = deposited.minus(collected).minus(returned).evaluate(:counts)
  Console.print("left: {outcome.ids}, excess: {outcome.excess}")
  Console.print("{outcome.plan}")
}
```
```text
left: [1002, 1003], excess: [1009]
#0 = returned (1) + collected (3) by skipping search: size 4
#1 = deposited (5) - #0 (4) by skipping search: size 2, excess 1
```
examples/lockers.stet is a longer demo: `stet build examples/lockers.stet -o tmp/lockers && tmp/lockers`.

## The calls
`reconcile.list(name, ids)` checks that a list is in ascending order, and returns it as an `Expression`. Otherwise it fails with `Unsorted { name, position }`, where the position, from 0, is that of the first entry that's smaller than the one before it. A list is checked once, and copies of an expression share its lists, so keep it for as many requests as you like.

Expressions nest to any depth. As you evaluate one, you say whether repeats are `:counts`, or count `:once`.

| For an identifier that's `m` times in `a`, and `n` times in `b` | With `:counts` | With `:once`, it's there once if it's |
|-|-|-|
| `a.plus(b)` | `m + n` | in either |
| `a.union(b)` | `max(m, n)` | in either |
| `a.intersection(b)` | `min(m, n)` | in both |
| `a.minus(b)` | `max(m - n, 0)`, with `max(n - m, 0)` in the excess | only in `a`. There's no excess |

- `request.evaluate(repeats)` returns `Outcome { ids, excess, plan }`. Both lists are sorted, and `excess` holds that of all the request's subtractions.
- `before.changes_to(after, repeats)` returns `Comparison { changes, excess, plan }`, with a `Change { id, amount }` for each identifier whose count rose or fell, in order.
- A plan prints as above, and `plan.steps` has the same facts as data.

## Choosing a memory limit
**The room reserved for an answer is at most 7 times its final size, plus 10 MB,** wherever its parcels fall and however they repeat. Its size is 8 bytes for each entry of the result and of the excess, and 16 for each change. Unused room is never touched, but it counts against a `tasks.Limits`. Most requests need far less: the first million of 50 million numbers are 8 MB, and pass under 24 MiB. A list that you get back holds room for at most 4 times its entries.

The 10 MB includes the work on one slice at a time, which is how Stet runs a server's request or `tasks.isolated`. Elsewhere, each further core takes a few megabytes. Two more costs only matter in huge requests: allow 6 KB for each use of a list, and 3 KB for each million entries that are merged, counting each use.

**A list that's only searched costs neither time nor memory in proportion to its length,** however often it's used. That's a list that's intersected with something that can only be shorter, or is subtracted from it with `:once`. With 10 million parcels in `day`, the sum of `bank.intersection(day)` over 2,000 banks of ten takes about 5 ms and 8 MB. Any other use, as in `day.minus(bank)`, may cost a pass over the list.

## A running ledger
`day + in - out + in - out …` passes over the whole of `day` at every step. With 10 million entries and 2,000 pairs of lists of ten, that takes **7 seconds** on one core. There are two ways round it, and tests/ledger.stet has both.
- **Put all the sums first,** as in `day + in + in … - out - out …`, which takes 0.02 s. With `:counts`, the result and the excess are the same unless a parcel comes in after a subtraction has run short of it, so they always are if the running ledger has no excess. With `:once`, they're the same unless a parcel comes in after it was in an `out`. Otherwise they can differ: `[1] - [2] + [2]` is `[1, 2]` with the excess `[2]`, but `[1] + [2] - [2]` is `[1]` with none.
- **Run the ledger on just the entries that could go out,** which takes 0.05 s, and always has the same result and excess. Let `touched` be `day` intersected with the sum of all the `out`s, and ask for `(day - touched) + (touched + in - out + in - out …)`.

## Adding a batch
`list.add_batch(batch)` puts new scans after a list's last entry, in place. It's still one list under its name, so a trace's positions match the day's records. With the lists above:

```stet
var today = copy deposited
today.add_batch([1004, 1005, 1009])
Console.print("{today.trace([1005], :counts)}")

today.add_batch([1010, 1008]) catch e { Console.print("{e}") }
```
```text
1005: count 1, excess 0
  use 0, deposited: 1 at position 6
deposited isn't sorted: the entry at position 9 is misplaced
```
- If the longer list wouldn't be sorted, the call fails with `Unsorted`, with the list's name and the position that the first misplaced entry would have had in it. That includes a batch that starts below the list's last entry.
- A combination of lists fails with `NotASingleList`, whatever the batch.
- A refusal changes nothing, so you can carry on with the list.
- Copies of the list, and expressions that you made from it earlier, keep the list as it was. Make a request again to include the batch.

The old entries aren't checked again, and in a native program, adding takes time in proportion to the batch, on average: 10,000 batches of 100 go onto 10 million entries in about 5 ms. Like any `List`, it keeps spare room as it grows. If another expression still shares the list, as `deposited` does above, the next batch costs one copy of it, which is 5 to 60 ms at that size. So don't hold on to a request or a copy that you're done with.

**Inside a server's request, a pool task or `tasks.isolated`, every batch costs a copy of the list,** since there Stet copies a `Frozen` value to change it, even if nothing shares it. To avoid that, keep the list in a shared value that `main` holds, and add to it in one of that value's methods (`stet doc TASKS.share`).

**Batches that overlap evaluations keep several copies of the list alive.** Each request that's being evaluated or traced, or is waiting to be, holds the list as it was when the request was made. So with n of those, up to n + 1 copies are alive, and one more for a moment as a list grows. Any expression that you keep counts as one of the n. With its spare room, a copy can count twice its size against the process's memory limit, so **allow 2 × (n + 2) times the list's size,** besides your other lists and the answers.

To keep n low, limit how many evaluations run at once, as with `slots.run_when_free` from server/slots, and make each request only once it has its slot. Or add batches less often than an evaluation takes. These are from a server with 80 MB in the growing list and 68 MB in another, and eight callers evaluating in `request.compute`:

| Memory limit | Evaluations at once | Pause between batches | Evaluations refused |
|-|-|-|-|
| 512 MiB | 8 | 10 ms | over half |
| 1 GiB | 8 | 10 ms | 4 of 650 |
| 2 GiB | 8 | 10 ms | none |
| 512 MiB | 1 or 2, by slots | 10 ms | none |
| 512 MiB | 8 | 500 ms | none |

**In a build for Go or JavaScript, every batch costs a copy of the list,** wherever it's added. These times are for batches of 100 onto 10 million entries that nothing shares, in a Stet library that imports this package:

| Build | Each batch copies the list | Measured |
|-|-|-|
| `--lib go` | yes | 200 batches take 5 to 12 s |
| `--lib js`, and a web page's JavaScript | yes, by Stet's docs | no |
| `--lib c`, `rust` or `python` | no | 10,000 batches take 3 to 10 ms |
| `--lib wasm`, `swift` or `kotlin` | not by Stet's docs | no |

From Go, build with `--lib c` and call that through cgo (`stet doc BIND-GO`), which is as quick as C. Or in any build, collect the scans in a plain `List`, and add them as one batch just before you next need them. With `--lib go`, 10,000 batches took 0.2 s when they were added a thousand at a time. One misplaced scan then gets all of those refused.

## Tracing a parcel
A trace says which lists saw a parcel, and which subtractions ran short of it. With the lists above:

```stet
request = deposited.minus(collected).minus(returned)
Console.print("{request.trace([1002, 1005, 1009], :counts)}")
```
```text
1002: count 1, excess 0
  use 0, deposited: 2 at position 1
  use 1, collected: 1 at position 1
1005: count 0, excess 0
1009: count 0, excess 1
  use 1, collected: 1 at position 2
  subtracting uses 1 to 1: had 0, needed 1
```
The parcels have to be sorted, as an outcome's `excess` is, or the call fails with `Unsorted`, under the name "parcels". `trace.entries` has one entry for each different parcel, in ascending order, even if no list holds it. A trace has no plan.

- `request.trace(parcels, repeats)` returns a `Trace`, of `Entry { id, count, excess, sightings, shortfalls }`.
- `before.trace_changes_to(after, parcels, repeats)` returns a `ComparisonTrace`, of `ComparisonEntry { id, before, after, change, excess, sightings, shortfalls }`. A change may be 0.
- Each use of a list is numbered from 0, left to right as the request is written, so a list that's used twice has two numbers. In a comparison they run through `before`, and on through `after`.
- There's a `Sighting { use, name, count, position }` for each use of a list that holds the parcel, in order of use. `position` is that of its first entry in the list, from 0.
- There's a `Shortfall { first_use, last_use, had, needed }` for each subtraction that couldn't take away all it was asked to, with the first and last use of what was subtracted. They go by the request as it's written, however it would be planned, and are ordered by their first use.
- With `:once`, counts are 0 or 1, and there's no excess or shortfall. Sightings still have the lists' true counts and positions.

## How it works
- **Planning** (planning/planner.stet). A chain of sums, unions or intersections merges its two shortest lists first, where a result counts as the most that it could be. A chain of subtractions adds its short lists together, so that a long list is passed over fewer times. With `:once`, a short list that's intersected with a difference goes first.
- **Ordering** (planning/ordering.stet). One side of a merge is finished before the other is begun, so that n merges hold about log2(n) results at once.
- **Slices** (planning/running.stet). A request of more than about 130,000 entries is cut into ranges of identifiers, by the lists that it doesn't just search (planning/load.stet). Each goes through the whole plan while it's in the cache, and the cores share them. A long run of one identifier gets a slice to itself, where it's only counted. A long list's order is checked on several cores too. `STET_CORES` limits how many, and the results and plans don't depend on it. Inside a server's request or `tasks.isolated`, Stet uses one core.
- **Gathering** (planning/gathering.stet). The slices' results, excesses or changes are joined in lists that grow at most fourfold at a time.
- **Networks** (merging/networks.stet). Lists of similar sizes go a block at a time.
  - A bitonic network adds lists, and a sum of many stays in its buffers from start to end.
  - An all-pairs network finds the entries that cancel, and masks squeeze those out. If one list is nearly a copy of the other, two of its diagonals are enough.
  - A union is the longer list, and whatever of the shorter doesn't cancel. A much shorter one is spread into it by a row of comparators.
- **Skipping** (merging/skipping.stet). When one list is at least 16 times as long as the other, a galloping search skips or copies whole stretches of it. It also takes lists of up to 8 entries, which are too short for a network.
- **Tracing** (tracing/). A few parcels are found in each list by binary searches, and many by intersecting them with it. The request is then followed as it's written, with only the counts that are above zero, so memory goes by the parcels, the lists and the sightings, added up.

bench/network.stet reconciles 10 million parcels from 2,000 banks. These are its milliseconds for one round, on four cores of a busy shared Xeon. They vary by a third between runs.

| Part | AVX-512 | AVX2 |
|-|-:|-:|
| Handing in every list, which is mostly the caller's own copying | 110 | 130 |
| Summing the 2,000 banks' lists | 45 | 55 |
| Deposited - collected - returned, as counts and as one entry | 20 | 22 |
| The changes from that to the scan, both ways | 16 | 18 |
| Its intersection with 1,000 recalled, both ways | 8 | 9 |
| The union of deposited, collected and the scan, both ways | 65 | 71 |
| The difference and the changes for each bank, both ways, on one core | 80 | 100 |
| All | 345 | 410 |
| All, with `STET_CORES=1` | 750 | 750 |

It peaks at about 600 MB, of which 480 MB are the caller's lists, the copies handed in and the union. Most of the rest is freed memory that the runtime keeps. To save the copying, give `list` a list that you won't use again, which is then moved.

bench/tracing.stet traces through a sum of 2,000 lists with 10 million entries in all. These are its milliseconds on one core, where evaluating that sum takes about 55. Each sighting adds about 0.1 µs, so a trace of parcels that are in hundreds of lists each takes longer.

| Each parcel is in about | Tracing 10 | Tracing 10,000 |
|-|-:|-:|
| 1 list | 1 to 4 | 27 |
| 20 lists | 1 to 4 | 45 |
| 200 lists | 1 to 4 | 175 |
| 1,000 lists | 1 to 4 | 540 |

bench/shapes.stet times other requests, and bench/lockers.stet and bench/methods.stet compare with a two-pointer merge. On one core, the networks are 3 to 9 times as fast as that on random lists of equal sizes, with AVX-512. Where one list is 8 to 16 times as long as the other, two pointers predict their branches well, and can be a little faster at a difference.

## What's proved, and what's only tested
**Proved, for every input.** The claims are on the calls in reconcile.stet, and proved.stet says them again in a caller's terms.
- **Every result and excess equals a plain two-pointer merge's,** of the expression as it's written, whichever plan was chosen. That covers the planner, the slices, the networks and the searches. merging/model.stet and planning/meaning.stet say what that merge is, and tests/plain.stet is proved to give the same.
- Results and excesses are sorted, and follow the table above. No parcel vanishes or appears in a subtraction of counts, and none is both left over and in that subtraction's excess. With `:once`, no parcel appears twice, and only which parcels a list has matters.
- `changes_to` lists each identifier whose count changed, once and in order, with the exact amount. Its excess is that of its two sides.
- `list` accepts exactly the sorted lists, and a refusal gives the list's name and the position of its first misplaced entry. No merge is ever given an unsorted list.
- `add_batch` takes a batch exactly when the expression is a single list that stays sorted. You then have one list under the same name, with the old entries followed by the batch's.
- A refused batch changes nothing. A combination always fails with `NotASingleList`, and any other refusal gives the list's name and the first misplaced position in the longer list.
- A trace has one entry for each different parcel, in order, and is refused exactly when the parcels are unsorted, with the name "parcels" and the first misplaced position. Each count, change and excess is the one that evaluating or comparing gives.
- A parcel's shortfalls each had less than they needed, and add up to exactly its excess. With `:once` there are none.
- Every use of a list that holds a parcel is sighted once, in order of use, with the list's name, its true count and its first position, and no other is.
- Making a list, adding a batch, combining expressions, `evaluate`, `changes_to` and both traces always end, given enough memory. They don't panic, unless the lists being merged or traced have more than 2^56 entries in all, counting each use. That limit is checked on every call.

**Where the proofs stop.**
- They take for granted that the compiler's vector code does what its loops say, that parallel work has a plain loop's result, and that Stet's own library keeps its claims. That a batch leaves copies and earlier expressions alone rests on Stet's rule that changing one value never changes another, and is tested too.
- They say nothing of time. Of memory, they only say that a list in which slices are gathered never has room for more than 4 times its entries, so the figures for a whole request are only tested. Running out of memory stops the caller's program, or its task if that has a limit.
- **That the plan you get back is what was really done is only tested.** Inside the package, each step is proved to be recorded with its merge's operator and true sizes, and part of how its method is recorded is proved too. But no claim is about the plan that a call returns, the lists that it names, its order or how it prints.
- A parcel's shortfalls are proved to have the right total, but not to blame the right subtractions. Their uses, `had`, `needed` and order are only tested, as is how a trace prints.

**Only tested.**
- Plans. tests/plans.stet follows generated requests' plans with two-pointer merges, whole and in slices of many sizes, and checks every step's sizes and method, that each list and each step's result is used once, and that the steps give the answer and its excess. Examples check the planner's order and the printed form.
- Shortfalls. tests/traces.stet works out generated requests' whole traces from two-pointer merges, and they have to be the same. Examples check the printed form.
- Memory. tests/costs/ checks that an answer holds memory in proportion to its own size, and that a long chain of merges only needs that of a few steps and of its excess, even where runs of repeats can't be sliced. It also checks that a trace's memory doesn't grow as parcels times lists.
- What a request costs. test/costs.sh runs generated requests of tens of millions of entries, and of 2,000 lists, under the limit that "Choosing a memory limit" gives, and times requests that search one long list thousands of times. tests/costs/long_lists.tests checks that generated requests take about the same steps and memory when a list that they only search is 40 times as long.
- Ledgers. tests/ledger.tests checks on generated ledgers that the two ways round give the same answers when they're said to. The times of batches in other languages' builds, and the server's table, were measured by hand.
- What a batch costs. test/costs.sh adds 10,000 batches to 10 million entries within a time limit, with and without a copy that shares the list, and test/stress.sh has several threads add to copies of one list. tests/costs/batch_copies.tests checks that an empty or refused batch copies nothing.
- The real instructions and threads. test/stress.sh checks results, changes, excesses, plans, traces and refusals on optimized builds, with and without AVX-512, on lists of up to a million entries. It checks the results of sums of 2,000 lists, and of expressions of up to 600,000 operators, and traces 200,000 parcels through as many operators. It runs on one core, three and all of them, and the plans have to be the same.

A program that imports the package repeats many of these proofs the first time that it's proved or released, and `stet add` repeats some. Each takes a minute or two, and is then cached. `stet add` also counts five loops that may not end, which are among those proved to end above. slow/importer.sh tries both.
