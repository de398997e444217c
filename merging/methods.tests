test choose {
  1000, 1000 => :network
  1600, 101  => :network
  1600, 100  => :skipping
  100, 1600  => :skipping
  9, 9       => :network
  8, 9       => :skipping
  9, 8       => :skipping
  0, 5       => :skipping
}
