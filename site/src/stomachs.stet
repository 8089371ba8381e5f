// The samples that the goat is holding.
import browser
import icons { Icon }
import ./art/canvas
import ./rules/picture { stomachs }
import ./rules/sample { Sample }
import ./studio
import ./tools
import ./workbench

const ordinals = ["first", "second"]

pub view Stomachs() {
  <section class="stomachs">
    <h2>"In the goat"</h2>
    for i in 0..stomachs {
      <div class="stomach">
        if workbench.picture.held.get(i) is some(slot) {
          <SampleCanvas sample={workbench.meals[i]} aria-label="The {ordinals[i]} sample"/>
          <button
            class="icon small"
            aria-label="Spit out the {ordinals[i]} sample"
            data-tip="Spit it out"
            on.click={studio.request(:spit_out(slot, workbench.meals[i]))}
          >
            <Icon name={icons.x}/>
          </button>
        } else if i == workbench.meals.size {
          <button class="plain feed" on.click={tools.choose(:taste)}>
            if i == 0 { "Feed me a patch" } else { "Feed me another, to blend" }
          </button>
        }
      </div>
    }
  </section>
}

pub view SampleCanvas(sample: Frozen<Sample>, ...canvas) {
  var target: HTMLCanvasElement? = none

  task keep_drawn {
    restart on sample, @target is none

    if @target is some(element) { canvas.show_sample(element, sample.value) }
  }

  <canvas role="img" on.mount={@target = element} ...></canvas>
}
