# Reviews

## 2027-01-09, at 60f91f3
I found one bug, of time and memory, and no wrong answer.

### Bug: a request that uses one long list many times takes gigabytes, and up to minutes
This asks which of each bank's ten parcels are in the day's list, summed over the banks:

```stet
day = reconcile.list("day", List.filled_by(10_000_000, i => Id(i)))
var request = reconcile.list("nothing", [])
for k in 0..banks {
  bank = reconcile.list("bank", List.filled_by(10, i => Id(k + 1_000_000 * i)))
  request = request.plus(bank.intersection(day))
}

outcome = request.evaluate(:counts)
```

**What's right:** a fraction of a second, and little memory beyond the list's own 80 MB. SPEC.md has the package skip when one list is far shorter, and README.md says that copies of an expression share its lists. No step's result has more than ten entries for each bank. A caller who evaluates each `bank.intersection(day)` by itself, and sums the results, does the same merges in the time shown under "Apart".

**What it did,** in an optimized build. The answer's size is right, and the plan's first step says "by skipping search".

| Banks | Entries in the answer | Four cores | One core | Peak memory | Apart, on one core |
|-:|-:|-:|-:|-:|-:|
| 2,000 | 20,000 | 3 to 5 s | 9 to 15 s | 1.3 GB | 0.03 s, 78 MB |
| 10,000 | 100,000 | 24 to 31 s | 61 to 96 s | 6.2 GB | 0.14 s, 79 MB |

- That memory is really used, unlike the room on a guess that README.md describes. In `tasks.isolated` with a limit of 1 GiB, the request for 2,000 banks is stopped, though its answer is 160 KB.
- A union of `bank.minus(day)` with `:once` does the same: 4.4 s and 1.3 GB for 2,000 banks, for an empty answer.
- So do 2,000 banks of 5,000 parcels each, which are README.md's own sizes: 4.7 s and 1.5 GB, against 0.5 s and 180 MB apart.

### Known gaps that could hurt, for the owner to decide
- **Room on a guess can stop a request whose answer fits.** Take the numbers below 50 million, less all but the first million of them. Its answer is 8 MB, but it asks for 267 MiB more, and is stopped in `tasks.isolated` at 256 MiB, which is also the default for a server's request. If it's the last million that are left, it passes.
- **In `tasks.isolated`, every batch copies the list.** 200 batches of 100 onto 10 million entries took 2.1 s, against under 1 ms in `main`. At that rate, the ticket's case 7 would take about 100 s. README.md's way round it works, with a shared or a locked port, even if other tasks trace between batches.
- **A running ledger costs a pass over the long list for each step.** With 10 million entries and lists of ten, `day + in1 - out1 + in2 - out2 …` took 1.8 s for 2,000 pairs, and 26 s for 10,000. With all the sums first, it took 0.02 s and 0.05 s. The two orders can differ in meaning, and no plan is promised, so I don't count it as a bug.
- **A batch that starts below the list's last entry is refused,** even if it's in order by itself, as NOTES.md asks about. So one late scan gets its whole batch refused, and can only go in by handing in the list again.

### What else I tried, and found right
All of it was from a separate program that added the package.
- 64,300 generated sets of lists, built from known counts of up to 400,000 identifiers, with and without AVX-512, on three cores and four. They had near copies, long runs, empty lists, and numbers around 0, 2^53, each quarter of the range and the greatest. I checked results, excesses, changes and comparisons' traces, with every sighting and shortfall, for both kinds of repeats.
- Each of those lists was handed in as batches, with refused batches between them, whose positions I checked.
- The time of batches on a list in a Map, in `tasks.map` and `cores.map`, and between evaluations, traces and refusals. None copied the list for each batch.
- README.md's three examples print what it shows, and a program made of them passes `stet release`. bench/tracing.stet's times are about README.md's.

I didn't run a real server, or reach the limit of 2^56 entries.

## 2027-01-09, again, at 154355b
This looked where the review above didn't. I found one more bug, of time, and no wrong answer. The code hasn't changed since that review, so its bug is still open.

### Bug: in a program that's built for Go, batches take time in proportion to the list
This library adds the package, and is built with `stet build day.stet --lib go -o DIR`:

```stet
pub module

import lockers/reconcile { Expression }

pub type Day { list: Expression }

export fn Day.new(ids: [u64]) -> Day fails reconcile.Unsorted {
  Day { list: reconcile.list("day", copy ids) }
}

export fn Day.add(edit self, batch: [u64]) -> Bool {
  @list.add_batch(batch) catch _ { return false }
  true
}
```
A Go program then does the ticket's case 7. It hands in the numbers 0 to 9,999,999, and adds the next million in 10,000 batches of 100. Nothing else shares the list.

**What's right:** well under a second, by that case. NOTES.md and README.md say that adding to an unshared list takes time in proportion to the batch. Their only exceptions are a server's request, a pool task and `tasks.isolated`, and this is none of those.

**What it did:** the batches took **8 minutes 27 seconds**, though 10,999,999 was then sighted correctly. The same library, built with `--lib python`, took 0.03 s. In Go, 200 batches took 0.25 s on a list of 100,000, 1.2 s on a million, and 12 s on 10 million.

Only builds for Go were seen to do this. `stet doc Frozen.into_owned` suggests that JavaScript, and so a web page, would too, but I didn't run one. If the package isn't meant for those builds, README.md doesn't say so.

### A known gap that could hurt, for the owner to decide
**README.md's way round for servers can run out of memory when batches and evaluations overlap.** It does say that a batch costs a copy while the list is shared, but not that several copies can be alive at once. I kept 10 million deposited and 8.5 million collected (150 MB) in a shared value. For 15 s, one client added batches of 100, pausing 10 ms between them, while other clients kept evaluating the difference in `request.compute`.

| Memory limit | Clients evaluating | Evaluations refused with 503 | With just one batch |
|-|-:|-:|-:|
| 512 MiB | 8 | 95 of 1,202, and in another run 285 of 496 | 0 of 1,741 |
| 1 GiB | 32 | 12 of 469 | 0 of 1,593 |

At 512 MiB, a batch's connection was sometimes closed with no reply. The server stayed up. Nothing was refused at 512 MiB with a batch every half second, or at 1 GiB with the evaluations outside `request.compute`.

### What else I tried, and found right
All of it was from separate programs that added the package.
- **Plans and shortfalls.** 20,000 generated requests of up to 26 uses, built from known counts, of which 5,800 were large enough to slice. Half ran without AVX-512, on three cores. I replayed each returned plan, checking its lists, every size, the answer and the excess, but not its methods. I also checked each trace's counts, and which subtractions its shortfalls blame.
- **A real server,** with lists of 10 and 20 million in a shared value: quick batches, a refused batch, eight clients adding and tracing at once, and batches after requests that were stopped for their CPU time.
- **The limit.** A request with exactly 2^56 entries is traced with the right count. With one more, evaluating and tracing panic, as NOTES.md says.
- **Times of other shapes.** Every pair of operators, nested, over 10 million entries in 2,000 or 200,000 lists that were apart, interleaved, identical or mostly runs. None took a second. Building a sum of 50,000 lists is quick too, in a field, under a `catch` and in `tasks.isolated`.
- Evaluating in a canceled task, and from several cores at once. Adding to a list that was made in `tasks.isolated`, or used by a task that ran out of memory.
- Sums and set differences through Python and Go, with numbers around 0, 2^53, each quarter of the range and the greatest.

I didn't run JavaScript, WebAssembly or ARM builds.
