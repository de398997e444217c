// What the counts and the shortfalls so far stand for.

part of counting

// It only has the parcels that are being traced, and no count of zero.
spec fn is_sparse(counts: Counts, parcel_count: Int) -> Bool {
  every p: Size {
    if counts.has(p) { p < parcel_count and count_in(counts, p) > 0 }
  }
}

spec fn can_merge(repeats: Repeats, left: Counts, right: Counts) -> Bool {
  every p: Size {
    (m, n) = (count_in(left, p), count_in(right, p))
    left.has(p) == (m > 0)
      and right.has(p) == (n > 0)
      and m + n <= rules.most_entries
      and (repeats is :counts or (m <= 1 and n <= 1))
  }
}

spec fn is_merge(counts: Counts, rule: Rule, left: Counts, right: Counts) -> Bool {
  every p: Size {
    counts.has(p) == (count_in(counts, p) > 0)
      and count_in(counts, p) == model.kept_count(rule, count_in(left, p), count_in(right, p))
  }
}

spec fn grows_by(before: [Shortfall], after: [Shortfall], amount: Int) -> Bool {
  if add_up_to(before, missing(before)) { add_up_to(after, missing(before) + amount) }
}

// The parts have the values' results, and the shortfalls add up to all their excess.
spec fn stand_for(
  parts: [Part],
  shortfalls: [List<Shortfall>],
  values: [Value],
  parcels: [Id],
) -> Bool {
  parts.size == values.size
    and shortfalls.size == parcels.size <= rules.most_entries
    and (every k in 0..parts.size {
      is_sparse(parts[k].counts, parcels.size) and every p in 0..parcels.size {
        count_in(parts[k].counts, p) == values[k].ids.count_of(parcels[p])
      }
    })
    and every p in 0..parcels.size {
      add_up_to(shortfalls[p], values.sum(value => value.excess.count_of(parcels[p])))
    }
}

// No count is too large for a Size, or for repeats as one entry.
spec fn are_bounded(values: [Value], repeats: Repeats) -> Bool {
  (every x: Id {
    values.sum(made => made.ids.count_of(x) + made.excess.count_of(x)) <= rules.most_entries
  })
    and if repeats is :once {
      every made in values {
        every x: Id { made.ids.count_of(x) <= 1 }
      }
    }
}

proof fn next_list(terms: [Term], position: Int, repeats: Repeats) {
  require meaning.is_postfix(terms), 0 <= position < terms.size
  require meaning.total_size(terms) <= rules.most_entries

  spec uses = meaning.lists(terms[..position]).size

  claim are_bounded(meaning.values(terms[..position], repeats), repeats)
  claim meaning.lists(terms[..position + 1]).size == uses + Int(terms[position] is :list(_))
  claim if terms[position] is :list(list) {
    uses < meaning.lists(terms).size and meaning.lists(terms)[uses].ids == list.ids
  }

  meaning.prefix_is_postfix(terms, position)
  meaning.values_are_sorted(terms[..position], repeats)
  meaning.counts_are_bounded(terms[..position], repeats)
  meaning.lists_join(terms[..position], terms[position..])
  meaning.lists_join(terms[..position + 1], terms[position + 1..])
  prove identical(terms[..position] + terms[position..], terms)
  prove identical(terms[..position + 1] + terms[position + 1..], terms)
}

proof fn last_two_fit(
  repeats: Repeats,
  parts: [Part],
  shortfalls: [List<Shortfall>],
  values: [Value],
  parcels: [Id],
) {
  require stand_for(parts, shortfalls, values, parcels),
    are_bounded(values, repeats),
    parts.size >= 2

  spec rest = parts.size - 2

  claim can_merge(repeats, parts[rest].counts, parts[rest + 1].counts)

  prove every x: Id {
    values[rest].ids.count_of(x) + values[rest + 1].ids.count_of(x) <= rules.most_entries
  }
}

proof fn last_two_join(
  rule: Rule,
  parts: [Part],
  earlier: [List<Shortfall>],
  values: [Value],
  parcels: [Id],
  made: Part,
  shortfalls: [List<Shortfall>],
) {
  spec rest = parts.size - 2

  require stand_for(parts, earlier, values, parcels),
    rest >= 0,
    every value in values { value.is_sorted() }
  require is_merge(made.counts, rule, parts[rest].counts, parts[rest + 1].counts)
  require shortfalls.size == earlier.size,
    every p in 0..parcels.size {
      grows_by(
        earlier[p],
        shortfalls[p],
        model.excess_count(
          rule,
          count_in(parts[rest].counts, p),
          count_in(parts[rest + 1].counts, p),
        ),
      )
    }

  claim stand_for(
    parts[..rest] + [made],
    shortfalls,
    values[..rest] + [meaning.of_merge(rule, values[rest], values[rest + 1])],
    parcels,
  )

  meaning.counts_of_merge(rule, values[rest], values[rest + 1])
  prove values == values[..rest] + [values[rest]] + [values[rest + 1]]
}
