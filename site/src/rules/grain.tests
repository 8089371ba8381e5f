import ./helpers { area_of, sample_of, speckles, square }

test "the smaller sample decides the grain" {
  big = Frozen.of(sample_of(area_of(square(0, 0, 200)), speckles))
  little = Frozen.of(sample_of(area_of(square(0, 0, 60)), speckles))
  expect grain_for([big], :medium) == :medium
  expect grain_for([big, little], :medium) == :fine
}
