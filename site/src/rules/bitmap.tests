import ./helpers { area_of, at, fed, sample_of, speckles, square }
import ./picture { Source }

fn opaque_bytes(color: Color) -> List<u8> {
  [u8(color / 0x10000), u8(color / 0x100 % 0x100), u8(color % 0x100), 255]
}

test "a canvas is given each pixel's color in reading order, and paint's is its source's" {
  var picture = fed(speckles, patch: square(0, 0, 20))
  picture.ink(at(958, 638).pixel(), 0x010203)
  picture.paint(at(958, 639).pixel(), Source { slot: 0, pixel: at(7, 3).pixel() })
  picture.ink(at(7, 3).pixel(), 0)
  expected: List<Color> = [0x010203, 0xfffaef, speckles(at(7, 3)), 0xfffaef]
  expect of_picture(picture, square(958, 638, 2)) == expected.flat_map(opaque_bytes)
}

test "a sample is shown without the pixels that weren't tasted" {
  var area = area_of(Frame.clipped(5, 9, 7, 10))
  area.add(at(6, 10).pixel())
  sample = sample_of(area, speckles)
  shown = [at(5, 9), at(6, 9), at(6, 10)].map(point => opaque_bytes(speckles(point)))
  expect of_sample(sample) == shown[0] + shown[1] + [0, 0, 0, 0] + shown[2]
}
