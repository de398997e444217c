// A lemma about the two sides of a comparison.

part of tracer

proof fn sightings_join(a: [Sighting], b: [Sighting], id: Id, a_lists: [Named], b_lists: [Named]) {
  require are_sightings(a, id, a_lists, 0), are_sightings(b, id, b_lists, a_lists.size)

  claim are_sightings(a + b, id, a_lists + b_lists, 0)
}
