import ./helpers { area_of, at, fed, feed, ink, speckles, square }

test "paint shows its source's color, even once the patch has been drawn over" {
  var picture = fed(speckles, patch: square(10, 10, 20))
  source = Source { slot: 0, pixel: at(12, 17).pixel() }
  picture.paint(5000, source)
  picture.ink(source.pixel, 0)
  expect picture.source_at(5000) == source
  expect picture.color_at(5000) == speckles(at(12, 17))
}

test "drawing over paint makes it the artist's own" {
  var picture = fed(speckles, patch: square(0, 0, 20))
  picture.paint(5000, Source { slot: 0, pixel: 0 })
  picture.ink(5000, 0x123456)
  expect picture.source_at(5000) is none and picture.color_at(5000) == 0x123456
}

test "a patch is fenced off until it's spat out" {
  var picture = fed(speckles, patch: square(0, 0, 20))
  picture.paint(19, Source { slot: 0, pixel: 0 })
  expect picture.source_at(19) is none and not picture.is_fenced(20)
  picture.spit_out(0)
  picture.paint(19, Source { slot: 0, pixel: 0 })
  expect picture.source_at(19) is not none
}

test "the goat won't eat blank paper, or nothing" {
  var picture = Picture.blank()
  expect picture.taste(area_of(square(0, 0, 50))) fails Refusal.only_paper
  expect picture.taste(Area.empty()) fails Refusal.only_paper
}

test "a third taste pushes out the first, whose slot is used again unless paint comes from it" {
  var picture = Picture.blank()
  for i in 0..3 { feed(edit picture, square(30 * i, 0, 20), speckles) }
  expect picture.held == [1, 2]
  picture.paint(5000, Source { slot: 1, pixel: 30 })
  for i in 3..5 { feed(edit picture, square(30 * i, 0, 20), speckles) }
  expect picture.held == [0, 3]
  expect picture.color_at(5000) == speckles(at(30, 0))
}

test "a flip takes paint, its source and the fence to the other side" {
  var picture = fed(speckles, patch: square(0, 620, 20))
  picture.paint(at(959, 0).pixel(), Source { slot: 0, pixel: at(3, 639).pixel() })
  flipped = picture.flipped()
  expect flipped.source_at(0) == Source { slot: 0, pixel: at(956, 639).pixel() }
  expect flipped.color_at(0) == speckles(at(3, 639)) and flipped.color_at(959) == paper
  expect flipped.samples[0].frame == square(940, 620, 20)
  expect [0, 939, 940, 959].map(x => flipped.is_fenced(at(x, 630).pixel()))
    == [false, false, true, true]
  expect flipped.flipped() == picture
}

test "a flip changes a picture that looks the same both ways only if a fence or a source moves" {
  expect Picture.blank().flipped() == Picture.blank()

  var picture = fed(_ => 0, patch: square(470, 0, 20))
  expect picture.flipped() == picture

  picture.taste(area_of(square(470, 0, 10)))
  expect picture.flipped().samples[1].frame == square(480, 0, 10)
  picture.spit_out(1)
  expect picture.flipped() == picture

  source = Source { slot: 0, pixel: 470 }
  for x in [0, 959] { picture.paint(x, source) }
  expect picture.flipped().source_at(0) == Source { slot: 0, pixel: 489 }
}

test "paint whose sources mirror each other is still flipped if their colors differ" {
  var picture = fed(speckles, patch: square(470, 0, 20))
  ink(edit picture, square(470, 0, 20), paper)
  picture.spit_out(0)
  picture.paint(0, Source { slot: 0, pixel: 470 })
  picture.paint(959, Source { slot: 0, pixel: 489 })
  expect picture.flipped().color_at(0) == speckles(at(489, 0))
}
