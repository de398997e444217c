# Notes

## Open questions
- **What is an identifier?** SPEC.md doesn't say. It's a `u64` here, since many parcel numbers
  don't fit in 32 bits. No value is reserved.
- **Which entry is "misplaced"?** In `[1, 9, 2, 3]` it could be the 9 or the 2. It's the first entry
  that is smaller than the one before it, so the 2, at position 2, counting from 0.
- **Is there an excess when repeats are one entry?** SPEC.md speaks of it for counts alone. With
  repeats as one entry, a difference is a plain set difference, and reports none.
- **Whose excess is it, in a request with several subtractions?** They're reported together, as one
  list. That total is the same in whatever order the lists are subtracted, and each one's share isn't.
- **Does a caller rely on getting a particular plan?** SPEC.md says "whichever plan was chosen", so
  tuning may change the plan for a request, though never its result or its excess.
- **Should a step on long runs of repeats say "by merging network"?** The network passes each run
  that's longer than its rows to a search, so searches may take nearly every entry. The step names
  the network, which was in charge. Naming whichever took more would need a count in the inner loops.
- **Do callers run under a memory limit?** A large request may reserve room on a guess: up to 512 MB
  for its result, as much for its excesses, and as much again to add those up. What's unused is never
  touched, but it counts against a `tasks.Limits`. Not guessing would mean copying large results more.

## Rules that must always hold
1. I get the list that a plain two-pointer merge of my expression would give, whichever plan was chosen.
2. No count goes below zero, and no parcel vanishes in a subtraction: whatever couldn't be taken
   away is in the excess, and nothing else is.
3. An unsorted list is never merged. It's refused with the position of its first misplaced entry,
   and a sorted list is never refused.
4. When I ask for repeats as one entry, no parcel appears twice, and repeating an entry in my input
   changes nothing.
5. The plan that I get back is what was really done.

## Other rules
- A list's name is only a label for plans and refusals. Two lists may have the same one.
- An expression that's used twice in a request is worked out twice, and its excess counts twice.
- In `changes_to`, a count that falls is a negative change, and isn't excess. The excess there comes
  from the subtractions inside the two sides.
- With `:once`, a change is 1 or -1, and a plan shows a sum as a union.
- A request that is a single list has a plan with no steps.
- A step's method goes by the two sizes alone. A large request is done in slices, each of which
  chooses by its own two sizes, and the plan names the method that took most of the entries. A sum
  of given lists' counts goes by their whole sizes, in every slice. If a network goes on to add its
  result to more such lists, that network takes it too, even where its lists have 8 entries or fewer.
- A step "by merging network" may still use searches for its last few entries, for long runs of
  repeats, and in a union, to put in the few entries that the longer list lacks.
- A request whose lists have more than 2^56 entries in all, counting each use, panics.
- A plan lists each step after those whose results it uses. Steps that don't depend on each other
  may have been done in another order.
