# Notes

## Open questions
None.

## Rules that must always hold
1. I get the list that a plain two-pointer merge of my expression would give, whichever plan was chosen.
2. No count goes below zero, and no parcel vanishes in a subtraction: whatever couldn't be taken
   away is in the excess, and nothing else is.
3. An unsorted list is never merged. It's refused with the position of its first misplaced entry,
   and a sorted list is never refused. The parcels that I ask to trace are such a list, named "parcels".
4. When I ask for repeats as one entry, no parcel appears twice, and repeating an entry in my input
   changes nothing, but for a trace's sightings, which describe my lists as I handed them in.
5. The plan that I get back is what was really done.
6. A trace agrees with the answer: each parcel's count, change and excess are exactly those that
   evaluating or comparing gives. Its shortfalls, each what was needed less what was had, add up to
   exactly its excess.
7. Every use of a list that holds the parcel is sighted once, with its true count and first position,
   and no other is.
8. A batch is taken whole, after the old entries, which keep their positions, with none lost or added.
   Or it's refused whole, as it is if the longer list would break rule 3, and I keep the list as it was.
   Either way, copies of the list and expressions that I made from it earlier keep their answers and
   traces.
9. A long list that my request only searches doesn't cost time or memory in proportion to its length
   for each use. The request costs about what its merges would when done apart.
10. The room reserved for my result, excess or changes stays within the figures that README.md gives:
    a small fixed multiple of their final size, plus a few megabytes, wherever their parcels fall.

## Other rules
- A list's name is only a label for plans, traces and refusals. Two lists may have the same one.
- An expression that's used twice in a request is worked out twice, and its excess counts twice.
- A caller can't rely on getting a particular plan. Tuning may change the plan for a request, though
  never its result or its excess.
- A plan lists each step after those whose results it uses, though steps that don't depend on each
  other may have been done in another order. A single list has no steps, and with `:once` a sum is
  shown as a union.
- A step names the method that took most of its entries. Each slice of a request chooses by the sizes
  of its own parts of the two lists, with three exceptions:
  - A sum of given lists' counts goes by their whole sizes, in every slice. If a network goes on to add
    its result to more such lists, that network takes it too, even where its lists have 8 entries or fewer.
  - A slice of just one identifier, which a long run of repeats gets, is counted and not merged, so its
    entries go "by skipping search". That isn't so in a request that's all one sum of given lists'
    counts and ends in a network, or in such a sum of its excesses.
  - A network gets the credit for the searches that it uses: for its last few entries, for runs of
    repeats, which may be nearly every entry, and in a union, for the few that the longer list lacks.
- A subtraction that runs short has its shortfall in a trace, even if a later step drops the parcel.
- Any request that can be evaluated can be traced, however deep. A comparison's trace applies the
  limit of 2^56 entries to each side by itself.
- Through 2,000 lists with 10 million entries in all, tracing ten parcels takes a small part of the
  time that evaluating does. Where most lists hold few of the parcels, 10,000 take at most a few times
  as long as evaluating on one core. Where many lists hold them, no time is promised.
- A list that has been added to is still a single list: one input in a plan, and one use in a trace.
  A combination takes no batch, even if it's of one list with itself or with an empty one.
