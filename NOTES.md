# Notes

## Open questions
None.

## Rules that must always hold
1. I get the list that a plain two-pointer merge of my expression would give, whichever plan was chosen.
2. No count goes below zero, and no parcel vanishes in a subtraction: whatever couldn't be taken
   away is in the excess, and nothing else is.
3. An unsorted list is never merged. It's refused with the position of its first misplaced entry,
   and a sorted list is never refused. The parcels that I ask to trace are such a list, named "parcels".
   So is a list with a batch after it: the batch is refused whole, and I keep the list as it was.
4. When I ask for repeats as one entry, no parcel appears twice, and repeating an entry in my input
   changes nothing, but for a trace's sightings, which describe my lists as I handed them in.
5. The plan that I get back is what was really done.
6. A trace agrees with the answer: each parcel's count, change and excess are exactly those that
   evaluating or comparing gives.
7. A parcel's shortfalls, each what was needed less what was had, add up to exactly its excess.
8. Every use of a list that holds the parcel is sighted once, with its true count and first position,
   and no other is.
9. When a batch is taken, the old entries keep their positions and the batch's follow them, with none
   lost or added.
10. Expressions that I made from a list before adding to it, and copies of it, keep the answers and
    traces that they had.
11. A long list that my request only searches doesn't cost time or memory in proportion to its length
    for each use. The request costs about what its merges would when done apart.
12. The room reserved for my result, excess or changes stays within the figures that README.md gives:
    a small fixed multiple of their final size, plus a few megabytes, wherever their parcels fall.

## Other rules
- An identifier is a `u64`, and no value is reserved.
- The misplaced entry of an unsorted list is the first that is smaller than the one before it. In
  `[1, 9, 2, 3]` it's the 2, at position 2, counting from 0.
- With repeats as one entry, a difference is a plain set difference, with no excess or shortfall.
- The excesses of a request's subtractions are reported together, as one list. Only a trace says
  which subtraction ran short.
- A caller can't rely on getting a particular plan. Tuning may change the plan for a request, though
  never its result or its excess.
- Room that's reserved counts against a caller's memory limit even where it's never touched. Keeping
  to rule 12 may make a request with millions of entries in its answer up to a third slower.
- A list's name is only a label for plans and refusals. Two lists may have the same one.
- An expression that's used twice in a request is worked out twice, and its excess counts twice.
- In `changes_to`, a count that falls is a negative change, and isn't excess. The excess there comes
  from the subtractions inside the two sides.
- With `:once`, a change is 1 or -1, and a plan shows a sum as a union.
- A request that is a single list has a plan with no steps.
- A step's method goes by the two sizes alone. A large request is done in slices, each of which
  chooses by its own two sizes, and the plan names the method that took most of the entries. A sum
  of given lists' counts goes by their whole sizes, in every slice. If a network goes on to add its
  result to more such lists, that network takes it too, even where its lists have 8 entries or fewer.
- A slice of just one identifier, which a long run of repeats gets, is counted and not merged, so every
  step takes its entries "by skipping search". The exception is a request that's all one sum of given
  lists' counts and ends in a network, or such a sum of its excesses.
- A step "by merging network" may still use searches for its last few entries, for long runs of
  repeats, and in a union, to put in the few entries that the longer list lacks. On long runs,
  searches may take nearly every entry, and the step still names the network that was in charge.
- A request whose lists have more than 2^56 entries in all, counting each use, panics, whether
  it's evaluated or traced. A comparison's trace applies that limit to each side by itself.
- A plan lists each step after those whose results it uses. Steps that don't depend on each other
  may have been done in another order.
- A subtraction that runs short has its shortfall in a trace, even if a later step drops the parcel.
- Any request that can be evaluated can be traced, however deep. Through 2,000 lists with 10 million
  entries in all, ten parcels take a small part of the time that evaluating does. Where most lists
  hold few of the parcels, 10,000 take at most a few times as long as evaluating on one core, and
  memory doesn't grow as parcels times lists. Where many lists hold them, no time is promised.
- A list that has been added to is still one list under its name: one input in a plan, and one use in
  a trace.
- A batch that starts below the list's last entry is refused, even if it's in order by itself, at the
  position that its first entry would have had.
- Only a single list can be added to. A combination is refused as such, whatever the batch, even if
  it's of one list with itself or with an empty one.
- Adding doesn't go through the old entries again. Where no other expression shares the list, it
  takes time in proportion to the batch, on average. Where one does, it may cost one copy of the list,
  as it also may inside a server's request, a pool task or `tasks.isolated`, and in a build for Go or
  JavaScript.
- While batches are added, each request that's still held may keep its own copy of the list alive.
  Nothing limits how many, so a caller has to. README.md says how.
- A ledger that adds and subtracts in turn may cost a pass over its long list for each step.
