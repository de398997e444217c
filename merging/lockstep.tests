import ./skipping
import ../tests/plain

// Returns how many entries of `long` were left for another method, or none if it declined them all.
fn left_over(long: [Id], short: [Id]) -> Int? {
  var count = 0
  merged = try compare(:counts, long, short, (rule, a, b, edit out) => {
    count += a.size
    skipping.merge_into(rule, a, b, edit out)
  })

  expect merged == plain.merge(:comparison, :counts, long, short)
  count
}

fn evens() -> List<Id> { List.filled_by(2000, i => Id(2 * i)) }

test "a near copy is done in lockstep, apart from its last few entries" {
  short = evens().filter(id => id % 14 != 6).map(id => id + Id(id % 600 == 100))
  expect left_over(evens(), short) is some(count) and count <= 3 * block
}

test "strangers and small parts are declined" {
  expect left_over(evens(), evens().map(id => id + 1)) is none
  expect left_over(evens(), evens().filter(id => id % 4 == 0)) is none
}

test "a strand gives up if it has many strays" {
  short = evens().map(id => id + Id(id % 1000 > 100))
  expect left_over(evens(), short) is some(count) and count > 1000
}
