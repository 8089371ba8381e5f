import ./helpers { area_of, at, feed, speckles, square }

test "paint shows its source's color, even once the patch has been drawn over" {
  var picture = Picture.blank()
  feed(edit picture, square(10, 10, 20), speckles)
  source = Source { slot: 0, pixel: at(12, 17).pixel() }
  picture.paint(5000, source)
  picture.ink(source.pixel, 0)
  expect picture.source_at(5000) == source
  expect picture.color_at(5000) == speckles(at(12, 17))
}

test "drawing over paint makes it the artist's own" {
  var picture = Picture.blank()
  feed(edit picture, square(0, 0, 20), speckles)
  picture.paint(5000, Source { slot: 0, pixel: 0 })
  picture.ink(5000, 0x123456)
  expect picture.source_at(5000) is none and picture.color_at(5000) == 0x123456
}

test "a patch is fenced off until it's spat out" {
  var picture = Picture.blank()
  feed(edit picture, square(0, 0, 20), speckles)
  picture.paint(19, Source { slot: 0, pixel: 0 })
  expect picture.source_at(19) is none and not picture.is_fenced(20)
  picture.spit_out(0)
  picture.paint(19, Source { slot: 0, pixel: 0 })
  expect picture.source_at(19) is not none
}

test "the goat won't eat blank paper, or nothing" {
  var picture = Picture.blank()
  expect picture.taste(area_of(square(0, 0, 50))) fails Refusal.only_paper
  expect picture.taste(Area.empty()) fails Refusal.only_paper
}

test "a third taste pushes out the first, whose slot is used again unless paint comes from it" {
  var picture = Picture.blank()
  for i in 0..3 { feed(edit picture, square(30 * i, 0, 20), speckles) }
  expect picture.held == [1, 2]
  picture.paint(5000, Source { slot: 1, pixel: 30 })
  for i in 3..5 { feed(edit picture, square(30 * i, 0, 20), speckles) }
  expect picture.held == [0, 3]
  expect picture.color_at(5000) == speckles(at(30, 0))
}
