import browser
import ./art/canvas
import ./art/sampler
import ./rules/sheet

view Page() {
  <main>
    <h1>"The Goat Samples Everything"</h1>
    <canvas
      id="picture"
      width={sheet.width}
      height={sheet.height}
      role="img"
      aria-label="The picture"
      on.mount={canvas.show(canvas.pen_of(element), sampler.picture(), sheet.whole)}
    ></canvas>
  </main>
}
