# reconcile
This Stet package combines sorted lists of identifiers, such as the numbers of the parcels that were deposited in a network's lockers, collected or returned. You can add, subtract, unite and intersect lists, see how one result differs from another, and trace a parcel back to the lists that saw it. The package plans the order of the merges, and handles tens of millions of entries in a fraction of a second.

Add it to your program with `stet add PATH/TO/THIS/FOLDER lockers/reconcile`.

## Reconciling a day
This program works out what should be in the lockers, compares that with a scan, and traces the parcels that differ.

```stet
import lockers/reconcile

fn main() {
  // Each list has to be sorted. Parcel 1002 was deposited twice.
  deposited = reconcile.list("deposited", [1001, 1002, 1002, 1003, 1004])
  collected = reconcile.list("collected", [1001, 1002, 1009])
  returned = reconcile.list("returned", [1004])
  scan = reconcile.list("scan", [1002, 1008])

  // Work out what should be in the lockers.
  expected = deposited.minus(collected).minus(returned)
  outcome = expected.evaluate(:counts)
  Console.print("Should be there: {outcome.ids}")
  Console.print("Left without being deposited: {outcome.excess}")

  // Compare that with the scan.
  changes = expected.changes_to(scan, :counts).changes
  for change in changes {
    problem = if change.amount < 0 { "missing" } else { "unexpected" }
    Console.print("Parcel {change.id}: {change.amount.abs()} {problem}")
  }

  // Trace the parcels that differ.
  differing = changes.map(change => change.id)
  Console.print("{expected.trace_changes_to(scan, differing, :counts)}")
}
```
```text
Should be there: [1002, 1003]
Left without being deposited: [1009]
Parcel 1003: 1 missing
Parcel 1008: 1 unexpected
1003: before 1, after 0, change -1, excess 0
  use 0, deposited: 1 at position 3
1008: before 0, after 1, change 1, excess 0
  use 3, scan: 1 at position 1
```
`:counts` says that a parcel that's listed twice stands for two parcels. A count never goes below zero, so parcel 1009, which was collected but never deposited, is reported apart, as the *excess*. The trace shows that parcel 1003 was only seen at position 3 of the deposits, and parcel 1008 only by the scan.

examples/lockers.stet is a longer demo. Run it with `stet build examples/lockers.stet -o tmp/lockers && tmp/lockers`.

## The calls
The examples here carry on from the program above.

### Making and combining lists
An identifier is any `u64`. `reconcile.list(name, ids)` checks that a list is in ascending order, and returns it as an `Expression`. Otherwise it fails with `Unsorted { name, position }`, where the position, from 0, is that of the first entry that's smaller than the one before it. A list is checked once, and copies of an expression share its lists, so keep it for as many requests as you like.

Four methods combine expressions, which nest to any depth. Nothing is merged until you ask for an answer, and you then say whether repeats are `:counts`, or count `:once`.

| For an identifier that's `m` times in `a`, and `n` times in `b` | With `:counts` | With `:once`, it's there once if it's |
|-|-|-|
| `a.plus(b)` | `m + n` | in either |
| `a.union(b)` | `max(m, n)` | in either |
| `a.intersection(b)` | `min(m, n)` | in both |
| `a.minus(b)` | `max(m - n, 0)`, with `max(n - m, 0)` in the excess | only in `a`. There's no excess |

The lists of one request can have 2^56 entries in all, counting each use. A larger request panics.

### Evaluating and comparing
`request.evaluate(repeats)` returns `Outcome { ids, excess, plan }`. Both lists are sorted, and `excess` holds that of all the request's subtractions together. Only a trace says which of them ran short.

`before.changes_to(after, repeats)` returns `Comparison { changes, excess, plan }`. It has a `Change { id, amount }` for each identifier whose count rose or fell, in order, and with `:once` the amount is 1 or -1. A fall is a negative amount, and isn't excess, which only comes from the subtractions inside the two sides.

The plan lists the merges that were done, with their sizes and methods. `plan.steps` has the same facts as data.

```stet
Console.print("{outcome.plan}")
```
```text
#0 = returned (1) + collected (3) by skipping search: size 4
#1 = deposited (5) - #0 (4) by skipping search: size 2, excess 1
```

### Tracing a parcel
A trace says which lists saw a parcel, and which subtractions ran short of it.

```stet
Console.print("{expected.trace([1002, 1005, 1009], :counts)}")
```
```text
1002: count 1, excess 0
  use 0, deposited: 2 at position 1
  use 1, collected: 1 at position 1
1005: count 0, excess 0
1009: count 0, excess 1
  use 1, collected: 1 at position 2
  subtracting uses 1 to 1: had 0, needed 1
```
The parcels have to be sorted, as an outcome's `excess` is, or the call fails with `Unsorted`, under the name "parcels". `trace.entries` has one entry for each different parcel, in ascending order, even if no list holds it. A trace has no plan.

- `request.trace(parcels, repeats)` returns a `Trace`, of `Entry { id, count, excess, sightings, shortfalls }`.
- `before.trace_changes_to(after, parcels, repeats)` returns a `ComparisonTrace`, of `ComparisonEntry { id, before, after, change, excess, sightings, shortfalls }`. A change may be 0.
- Each use of a list is numbered from 0, left to right as the request is written, so a list that's used twice has two numbers. In a comparison they run through `before`, and on through `after`.
- There's a `Sighting { use, name, count, position }` for each use of a list that holds the parcel, in order of use. `position` is that of its first entry in the list, from 0.
- There's a `Shortfall { first_use, last_use, had, needed }` for each subtraction that couldn't take away all it was asked to, with the first and last use of what was subtracted. They go by the request as it's written, however it would be planned, and are ordered by their first use.
- With `:once`, counts are 0 or 1, and there's no excess or shortfall. Sightings still have the lists' true counts and positions.

### Adding a batch
`list.add_batch(batch)` puts new scans after a list's last entry, in place. It's still one list under its name, so a trace's positions match the day's records.

```stet
var today = copy deposited
today.add_batch([1004, 1005, 1009])
Console.print("{today.trace([1005], :counts)}")

today.add_batch([1010, 1008]) catch e { Console.print("{e}") }
```
```text
1005: count 1, excess 0
  use 0, deposited: 1 at position 6
deposited isn't sorted: the entry at position 9 is misplaced
```
- If the longer list wouldn't be sorted, the call fails with `Unsorted`, with the list's name and the position that the first misplaced entry would have had in it. That includes a batch that starts below the list's last entry.
- A combination of lists fails with `NotASingleList`, whatever the batch.
- A refusal changes nothing, so you can carry on with the list.
- Copies of the list, and expressions that you made from it earlier, keep the list as it was. Make a request again to include the batch.

## What's proved, and what's only tested
**These things are proved for every input.** The claims are on the calls in reconcile.stet, and proved.stet says them again in a caller's terms.
- Every result and excess is what plain two-pointer merges of your expression would give, whichever plan was chosen. So both are sorted and follow the table above, and no parcel vanishes or appears in a subtraction.
- A comparison lists each identifier whose count changed, once and in order, with the exact amount. Its excess is that of its two sides.
- A list, a batch or the parcels to trace are refused for their order exactly when they're out of order, with the first misplaced position. A batch goes whole onto the end of a single list, or else changes nothing.
- A trace has the counts, changes and excess that evaluating or comparing gives. It sights just the uses that hold a parcel, each with its true count and first position, and its shortfalls add up to its excess.
- Making, combining, adding to, evaluating, comparing and tracing lists always end, given enough memory. Their only panic is for the limit of 2^56 entries, which is checked on every call.

**These things are only tested.**
- A plan is what was really done. The tests follow generated requests' plans with two-pointer merges, and check every size and method.
- A shortfall blames the right subtraction, with the right `had` and `needed`. The tests work out whole traces in a slow, plain way.
- Plans and traces print as they're shown here.
- Requests on one core keep to the memory that "What it costs" gives, and searched lists, ledgers and batches aren't far slower than it says. Running out of memory stops your program, or your task if that has a limit. The exact times, and the figures for more cores, for servers and for other languages, were measured by hand.
- The two quick ways to write a ledger give the same answers when they're said to.
- The real vector instructions and threads give the same answers, with and without AVX-512, and on one core or several. The proofs take that for granted, as they do the claims of Stet's own library, and its rule that changing one value never changes another.

A program that imports the package repeats many of the proofs the first time that it's proved or released, and `stet add` repeats some. Each takes a minute or two, and is then cached. `stet add` also counts five loops that may not end, which are among those proved to end.

## What it costs
### Choosing a memory limit
Room that's reserved counts against a `tasks.Limits` even if it's never touched. Besides the lists that you hand in, allow the sum of these, wherever your parcels fall and however they repeat:

| Allow | For |
|-|-|
| 7 times its final size | the answer, at 8 bytes for each entry of the result and of the excess, and 16 for each change |
| 10 MB | the work on one core, which is all that a server's request or `tasks.isolated` uses |
| a few megabytes | each further core, elsewhere |
| 6 KB | each use of a list |
| 3 KB | each million entries that are merged, counting each use |

If you add batches to a list while n requests still hold it, the process also needs 2 × (n + 2) times that list's size, in place of the list itself. "Batches" below says why.

Most requests need far less. The first million of 50 million numbers are 8 MB, and pass under 24 MiB. A list that you get back holds room for at most 4 times its entries. A trace's memory goes by its parcels, its lists and its sightings, added up, and not by parcels times lists.

### Using a long list many times
A list that's only searched costs neither time nor memory in proportion to its length, however often it's used. That's a list that's intersected with something that can only be shorter, or is subtracted from it with `:once`. With 10 million parcels in `day`, the sum of `bank.intersection(day)` over 2,000 banks of ten takes about 5 ms and 8 MB. Any other use, as in `day.minus(bank)`, may cost a pass over the list.

### A running ledger
`day + in - out + in - out …` passes over the whole of `day` at every step. With 10 million entries and 2,000 pairs of lists of ten, that takes **7 seconds** on one core. There are two ways round it, and tests/ledger.stet has both.
- **Put all the sums first,** as in `day + in + in … - out - out …`, which takes 0.02 s. With `:counts`, the result and the excess are the same unless a parcel comes in after a subtraction has run short of it, so they always are if the running ledger has no excess. With `:once`, they're the same unless a parcel comes in after it was in an `out`. Otherwise they can differ: `[1] - [2] + [2]` is `[1, 2]` with the excess `[2]`, but `[1] + [2] - [2]` is `[1]` with none.
- **Run the ledger on just the entries that could go out,** which takes 0.05 s, and always has the same result and excess. Let `touched` be `day` intersected with the sum of all the `out`s, and ask for `(day - touched) + (touched + in - out + in - out …)`.

### Batches
The old entries aren't checked again, and in a native program, adding takes time in proportion to the batch, on average: 10,000 batches of 100 go onto 10 million entries in about 5 ms. Like any `List`, it keeps spare room as it grows. If another expression still shares the list, as `deposited` does in "Adding a batch", the next batch costs one copy of it, which is 5 to 60 ms at that size. So don't hold on to a request or a copy that you're done with.

**Inside a server's request, a pool task or `tasks.isolated`, every batch costs a copy of the list,** since there Stet copies a `Frozen` value to change it, even if nothing shares it. To avoid that, keep the list in a shared value that `main` holds, and add to it in one of that value's methods (`stet doc TASKS.share`).

**Batches that overlap evaluations keep several copies of the list alive.** Each request that's being evaluated or traced, or is waiting to be, holds the list as it was when the request was made. So with n of those, up to n + 1 copies are alive, and one more for a moment as a list grows. Any expression that you keep counts as one of the n. With its spare room, a copy can count twice its size against the process's memory limit, which gives the 2 × (n + 2) above.

To keep n low, limit how many evaluations run at once, as with `slots.run_when_free` from server/slots, and make each request only once it has its slot. Or add batches less often than an evaluation takes. These are from a server with 80 MB in the growing list and 68 MB in another, and eight callers evaluating in `request.compute`:

| Memory limit | Evaluations at once | Pause between batches | Evaluations refused |
|-|-|-|-|
| 512 MiB | 8 | 10 ms | over half |
| 1 GiB | 8 | 10 ms | 4 of 650 |
| 2 GiB | 8 | 10 ms | none |
| 512 MiB | 1 or 2, by slots | 10 ms | none |
| 512 MiB | 8 | 500 ms | none |

**In a build for Go or JavaScript, every batch costs a copy of the list,** wherever it's added. These times are for batches of 100 onto 10 million entries that nothing shares, in a Stet library that imports this package:

| Build | Each batch copies the list | Measured |
|-|-|-|
| `--lib go` | yes | 200 batches take 5 to 12 s |
| `--lib js`, and a web page's JavaScript | yes, by Stet's docs | no |
| `--lib c`, `rust` or `python` | no | 10,000 batches take 3 to 10 ms |
| `--lib wasm`, `swift` or `kotlin` | not by Stet's docs | no |

From Go, build with `--lib c` and call that through cgo (`stet doc BIND-GO`), which is as quick as C. Or in any build, collect the scans in a plain `List`, and add them as one batch just before you next need them. With `--lib go`, 10,000 batches took 0.2 s when they were added a thousand at a time. One misplaced scan then gets all of those refused.

### Measured times
bench/network.stet reconciles 10 million parcels from 2,000 banks. These are its milliseconds for one round, on four cores of a busy shared Xeon. They vary by a third between runs.

| Part | AVX-512 | AVX2 |
|-|-:|-:|
| Handing in every list, which is mostly the caller's own copying | 110 | 130 |
| Summing the 2,000 banks' lists | 45 | 55 |
| Deposited - collected - returned, as counts and as one entry | 20 | 22 |
| The changes from that to the scan, both ways | 16 | 18 |
| Its intersection with 1,000 recalled, both ways | 8 | 9 |
| The union of deposited, collected and the scan, both ways | 65 | 71 |
| The difference and the changes for each bank, both ways, on one core | 80 | 100 |
| All | 345 | 410 |
| All, with `STET_CORES=1` | 750 | 750 |

It peaks at about 600 MB, of which 480 MB are the caller's lists, the copies handed in and the union. Most of the rest is freed memory that the runtime keeps. To save the copying, give `list` a list that you won't use again, which is then moved.

bench/tracing.stet traces through a sum of 2,000 lists with 10 million entries in all. These are its milliseconds on one core, where evaluating that sum takes about 55. Each sighting adds about 0.1 µs, so a trace of parcels that are in hundreds of lists each takes longer.

| Each parcel is in about | Tracing 10 | Tracing 10,000 |
|-|-:|-:|
| 1 list | 1 to 4 | 27 |
| 20 lists | 1 to 4 | 45 |
| 200 lists | 1 to 4 | 175 |
| 1,000 lists | 1 to 4 | 540 |

bench/shapes.stet times other requests, and bench/lockers.stet and bench/methods.stet compare with a two-pointer merge. On one core, the networks are 3 to 9 times as fast as that on random lists of equal sizes, with AVX-512. Where one list is 8 to 16 times as long as the other, two pointers predict their branches well, and can be a little faster at a difference.

## How it works
- **Planning** (planning/planner.stet). A chain of sums, unions or intersections merges its two shortest lists first, where a result counts as the most that it could be. A chain of subtractions adds its short lists together, so that a long list is passed over fewer times. With `:once`, a short list that's intersected with a difference goes first.
- **Ordering** (planning/ordering.stet). One side of a merge is finished before the other is begun, so that n merges hold about log2(n) results at once.
- **Slices** (planning/running.stet and planning/running/). A request of more than about 130,000 entries is cut into ranges of identifiers, by the lists that it doesn't just search (planning/load.stet). Each goes through the whole plan while it's in the cache, and the cores share them. A long run of one identifier gets a slice to itself, where it's only counted. A long list's order is checked on several cores too. `STET_CORES` limits how many, and the results and plans don't depend on it. Inside a server's request or `tasks.isolated`, Stet uses one core.
- **Gathering** (planning/gathering.stet). The slices' results, excesses or changes are joined in lists that grow at most fourfold at a time. merging/room.stet has the rule on room, and shows how it comes to 7 times the answer.
- **Networks** (merging/networks.stet). Lists of similar sizes go a block at a time.
  - A bitonic network adds lists, and a sum of many stays in its buffers from start to end.
  - An all-pairs network finds the entries that cancel, and masks squeeze those out. If one list is nearly a copy of the other, two of its diagonals are enough.
  - A union is the longer list, and whatever of the shorter doesn't cancel. A much shorter one is spread into it by a row of comparators.
- **Skipping** (merging/skipping.stet). When one list is at least 16 times as long as the other, a galloping search skips or copies whole stretches of it. It also takes lists of up to 8 entries, which are too short for a network.
- **Tracing** (tracing/). A few parcels are found in each list by binary searches, and many by intersecting them with it. The request is then followed as it's written, with only the counts that are above zero.
