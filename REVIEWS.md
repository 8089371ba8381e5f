# Reviews

All five bugs below have been fixed, and work behind a waiting flip now follows the picture. For the other
questions, the owner accepts what the page does.

## 2027-01-09, at 2b010aa

I read the code and its claims, and drove the built page in Chromium. Places are in the sheet's pixels.
Each case starts from the four patches, with Medium pieces and brush size 64, unless it says otherwise.

### Bugs, worst first

**1. Download saves a later picture than the one that was asked for, even a blank sheet.**

- Input: taste the flowers, and Fill at 500, 500. While the goat paints, which takes about 4 seconds,
  press Download. Then choose New and Blank sheet, and agree.
- Right: the file has the filled picture. README.md says that what you ask for waits its turn, and New's
  own question says "you can download it first".
- Seen: a file arrives with no warning, and all its pixels are blank paper. Undo still brings the
  picture back, but after a reload it's gone for good.
- Other work gets in too. During a stroke from 100, 400 to 800, 400, press Download, Flip and Download.
  That should give two files that mirror each other, as in the Flip ticket's case 1. It gives one, which
  is flipped. A line that's drawn after Download is pressed is also in the file.

**2. A scanned patch on white paints mostly blank white.**

- Input: on a blank sheet, add a white PNG of 300 by 260, with 45 colored dots in its middle 110 by 110.
  Taste round it, through 60, 60 and 284, 60 and 284, 244 and 60, 244, and back to the start. Paint from
  100, 450 to 860, 450.
- Right: dots all along the stroke. SPEC.md fills a stroke with arrangements of the patch, README.md says
  that pieces have some drawing in them, and its rule for lines already takes a scan's white for paper.
- Seen: in four strokes, dots covered 7% to 15% of the middle 60 rows, with bare white stretches of up
  to some 350 pixels. With the same dots on the sheet's own color, #fffaef, they covered 53% to 57%.

**3. A drag that leaves the sheet and comes back marks the edge all the way between.**

- Input: taste the flowers. With Paint, press at 150, 280, move left off the sheet to -200, 280, down to
  -200, 600, back to 150, 600, and let go.
- Right: two separate marks, with row 440 untouched, since the pointer was never within 160 pixels of
  it. SPEC.md says that nothing outside the brushed area changes, and README.md that the trail stays
  within a pixel of the pointer's path.
- Seen: a band of flowers about 62 pixels wide joins the two marks down the left edge. Undo takes it
  back. The pencil does the same, with a line down columns 0 and 1.

### For the owner to decide

README.md names the first three.

- **Should work behind a waiting flip follow the picture?** During a stroke, press M and erase across
  the flowers, which still show at the left. The village is erased instead.
- **Should a flip that isn't a step empty Redo?** On a blank sheet, draw a line, Undo, and Flip. Nothing
  changes, but the line can no longer be redone.
- **Is it all right that two tabs can save at once?** I had a script finish a line in each at the same
  moment. In one try of five neither asked, and one line was lost. A person could hardly do that.
- **Should a refusal stay up when more work is waiting?** During a stroke, Fill in the held patch, and
  then draw a line. The fill does nothing, and when all is done the goat doesn't say why.
- **Should a photo cover something while there's room?** Add seven photos of 100 by 100 to a blank sheet.
  The seventh hides the first, though nine tenths of the sheet is empty. Undo takes it back.

### Tried, with nothing found

- Flip's two rules, pixel for pixel, between strokes. Trace after a flip and a reload. Forty flips
  undone, and 39 redone and reloaded. M with Caps Lock, behind Help, and behind New's question.
- The proved rules in the browser: strokes kept within their radius and off held patches, and a
  repeating sample was continued with no mismatch, both ways round.
- Forty rings with a gap at a random angle, in three colors and at thicknesses from 1 to 30.
- A photo of noise with Small and Large pieces, and a whole-sheet fill from a one-click taste, each under
  6 seconds. A drag of 600 moves with a stamp, and two fingers on a 320-pixel screen.
- A saved picture that's cut short, a second tab that declines to replace, and that tab's question
  arriving while New's is open.

## 2027-01-09, at c95997c

A second review of the same code, in Chromium, looking where the first didn't. Places and starting points
are as above. The first review's three bugs haven't been fixed.

### Bugs, worst first

**4. On a phone held sideways, the sheet can fill the screen, and then no button can be reached.**

- Input: on an emulated touch screen of 740 by 360, let the demonstration finish. Flick up on the title,
  to get to the tools, which are below the sheet. Then swipe up or down anywhere.
- Right: the page goes on scrolling, to the tools or back to Undo and Download. The tickets ask for the
  tools and the top buttons to work on a phone.
- Seen: two of three speeds of flick stopped with the sheet over the screen's whole height, as any scroll
  from 93 to 215 pixels does. After that, each swipe paints a stroke and nothing scrolls, even in the
  8-pixel margins, or with two fingers. Undo is out of reach, and a reload comes back to the same place.
  The way out is to turn the phone upright. At 667 by 375 it's the same, over a shorter range. At 844 by
  390, the tools are beside the sheet.

**5. A fill from a small patch that was circled leaves bare margins, stripes and holes.**

- Input: on a blank sheet, add a PNG of 64 by 64 that's all dark green, plain or mottled. Taste round
  it, through 12, 12 and 96, 12 and 96, 96 and 12, 96, and back to the start. Fill at 600, 450.
- Right: green all over, outside the fence. The patch has no paper in it, the goat itself suggests going
  "all the way round", and the Fill ticket says "right up to the lines, with no ragged margin", and that
  a shape ends where the sheet does.
- Seen: in five fills, 67,000 to 80,000 pixels outside the fence showed blank paper, which is about an
  eighth of the sheet. With the mottled patch, I saw a ragged margin on all four sides, mostly 10 to 30
  pixels wide, a bare stripe down the sheet's whole height, and holes up to 130 pixels long.
- A patch of 100 by 100, circled 10 pixels outside its edge, leaves a margin of up to 17 pixels on some
  sides, and one of 130 does so with Large pieces. Tasted from the inside, the patch of 100 leaves none.
  The bare places are paint, copied from the paper round the patch, so the proof that a fill misses no
  pixel still holds.

### For the owner to decide

The first three follow from rules in README.md.

- **Should paint that looks like paper count as paint?** Taste the village, and paint from 200, 450 to
  700, 450. Taste the pebbles, choose Second, and Fill on a blank spot just above the roofs. Some such
  spots are paint, even 9 pixels from anything that shows, and then the whole stroke is painted over.
  Fill from further off, and the stroke is kept, with blank blocks round its houses.
- **Should a background's fill go into a photo?** Add a photo of hills under a pale sky, #ebf0f5, taste
  the pebbles, and Fill beside the photo. Its whole sky becomes pebbles. Undo takes it back.
- **Should New ask when the picture is only in Redo?** On a blank sheet, draw, Undo, and choose New and
  Blank sheet. Nothing is asked, and the drawing can't be redone.
- **Should a double click spit out both samples?** It does, on the first sample's button, since the
  second moves into its place. Two Undos bring them back.
- **Is half a minute all right for a fill?** Draw from 0, 0 to 20, 20, and taste with a click at 3, 3.
  Draw from 30, 250 to 30, 630, taste from 30, 60 to 30, 630, and Fill at 750, 450. That took 38 seconds,
  where a fill from the flowers took 8.

### Tried, with nothing found

- Photos: a JPEG of 8000 by 6000 that's marked as rotated, one cut short, an empty file, an SVG, a clear
  PNG, one a pixel wide, a fine checkerboard, the same file twice, a bad file between good ones, a drop,
  and Undo and Redo just after choosing a large one.
- Five random runs of 30 actions, without waiting for the goat, each then undone to the start, redone
  and reloaded. A reload during a fill, and one after forty large tastes.
- Keys with the focus on a slider, the switch, a button that has gone, or nothing. A line drawn by
  keyboard, and Help opened during a drag.
- Strokes and fills from hand-drawn rings 30, 45 and 60 pixels apart, which didn't fade. Fills of a drawn
  box from circled patches of 100 to 200 pixels, which had no margin.

I couldn't make the browser's storage run out, so that wasn't tried.
