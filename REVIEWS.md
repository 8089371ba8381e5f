# Reviews

## 2027-01-09, at 2b010aa

I read the code and its claims, and drove the built page in Chromium. Places are in the sheet's pixels.
Each case starts from the four patches, with Medium pieces and brush size 64, unless it says otherwise.

### Bugs, worst first

**1. Download saves a later picture than the one that was asked for, even a blank sheet.**

- Input: taste the flowers, and Fill at 500, 500. While the goat paints, which takes about 4 seconds,
  press Download. Then choose New and Blank sheet, and agree.
- Right: the file has the filled picture. README.md says that what you ask for waits its turn, and New's
  own question says "you can download it first".
- Seen: a file arrives with no warning, and all its pixels are blank paper. Undo still brings the
  picture back, but after a reload it's gone for good.
- Other work gets in too. During a stroke from 100, 400 to 800, 400, press Download, Flip and Download.
  That should give two files that mirror each other, as in the Flip ticket's case 1. It gives one, which
  is flipped. A line that's drawn after Download is pressed is also in the file.

**2. A scanned patch on white paints mostly blank white.**

- Input: on a blank sheet, add a white PNG of 300 by 260, with 45 colored dots in its middle 110 by 110.
  Taste round it, through 60, 60 and 284, 60 and 284, 244 and 60, 244, and back to the start. Paint from
  100, 450 to 860, 450.
- Right: dots all along the stroke. SPEC.md fills a stroke with arrangements of the patch, README.md says
  that pieces have some drawing in them, and its rule for lines already takes a scan's white for paper.
- Seen: in four strokes, dots covered 7% to 15% of the middle 60 rows, with bare white stretches of up
  to some 350 pixels. With the same dots on the sheet's own color, #fffaef, they covered 53% to 57%.

**3. A drag that leaves the sheet and comes back marks the edge all the way between.**

- Input: taste the flowers. With Paint, press at 150, 280, move left off the sheet to -200, 280, down to
  -200, 600, back to 150, 600, and let go.
- Right: two separate marks, with row 440 untouched, since the pointer was never within 160 pixels of
  it. SPEC.md says that nothing outside the brushed area changes, and README.md that the trail stays
  within a pixel of the pointer's path.
- Seen: a band of flowers about 62 pixels wide joins the two marks down the left edge. Undo takes it
  back. The pencil does the same, with a line down columns 0 and 1.

### For the owner to decide

README.md names the first three.

- **Should work behind a waiting flip follow the picture?** During a stroke, press M and erase across
  the flowers, which still show at the left. The village is erased instead.
- **Should a flip that isn't a step empty Redo?** On a blank sheet, draw a line, Undo, and Flip. Nothing
  changes, but the line can no longer be redone.
- **Is it all right that two tabs can save at once?** I had a script finish a line in each at the same
  moment. In one try of five neither asked, and one line was lost. A person could hardly do that.
- **Should a refusal stay up when more work is waiting?** During a stroke, Fill in the held patch, and
  then draw a line. The fill does nothing, and when all is done the goat doesn't say why.
- **Should a photo cover something while there's room?** Add seven photos of 100 by 100 to a blank sheet.
  The seventh hides the first, though nine tenths of the sheet is empty. Undo takes it back.

### Tried, with nothing found

- Flip's two rules, pixel for pixel, between strokes. Trace after a flip and a reload. Forty flips
  undone, and 39 redone and reloaded. M with Caps Lock, behind Help, and behind New's question.
- The proved rules in the browser: strokes kept within their radius and off held patches, and a
  repeating sample was continued with no mismatch, both ways round.
- Forty rings with a gap at a random angle, in three colors and at thicknesses from 1 to 30.
- A photo of noise with Small and Large pieces, and a whole-sheet fill from a one-click taste, each under
  6 seconds. A drag of 600 moves with a stamp, and two fingers on a 320-pixel screen.
- A saved picture that's cut short, a second tab that declines to replace, and that tab's question
  arriving while New's is open.
