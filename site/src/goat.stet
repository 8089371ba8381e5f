// The goat, who goes wherever it's needed. It's drawn in the sheet's coordinates.
import ./gesture
import ./pace
import ./rules/color { Color, blue, green, red }
import ./rules/sheet { Point }
import ./studio
import ./tools
import ./workbench

// Where the goat's mouth is. It glides between pixels, and its home is below the sheet.
data Mouth { x: F64, y: F64 }

const home = Mouth { x: 112.0, y: 676.0 }

// The goat covers this share of the remaining way in each millisecond.
const eagerness = 0.009

var mouth = home
var faces_left = false

live is_led = gesture.chore is some(:taste(_))
live is_nibbling = @is_led or studio.is_grazing

// The hand that holds its lead.
live hand = if @is_led or (tools.tool == :taste and pace.workplace is none) {
  gesture.pointer
} else {
  none
}

live goal = if @hand is some(point) {
  // Until it's asked to eat, it hangs back so that the patch can be seen.
  Mouth { x: F64(point.x) - (if @is_led { 0.0 } else { 52.0 }), y: F64(point.y) }
} else if pace.workplace is some(point) {
  // It paints with the tip of its beard.
  Mouth { x: F64(point.x), y: F64(point.y) - (if studio.is_grazing { 0.0 } else { 26.0 }) }
} else {
  home
}

live is_walking = (@goal.x - @mouth.x).hypot(@goal.y - @mouth.y) > 1.5

task walk {
  run while @is_walking

  var last_frame = await Window.next_frame()
  loop {
    now = await Window.next_frame()
    share = min((now - last_frame) * eagerness, 1.0)
    last_frame = now
    (across, down) = (@goal.x - @mouth.x, @goal.y - @mouth.y)

    // It doesn't turn round for a small step back.
    if across.abs() > 30.0 { @faces_left = across < 0.0 }
    @mouth = Mouth { x: @mouth.x + across * share, y: @mouth.y + down * share }
  }
}

pub view Goat() {
  // At rest, it faces its speech bubble or the hand.
  live way = if @faces_left and (@is_walking or @is_nibbling or pace.workplace is not none) {
    -1.0
  } else {
    1.0
  }

  if @hand is some(point) { <path class="lead" d={lead(point, @way)}/> }
  <g
    class="goat"
    class.walking={@is_walking}
    class.chewing={@is_nibbling}
    class.painting={pace.workplace is not none and not @is_nibbling}
    transform="translate({@mouth.x} {@mouth.y}) scale({@way} 1)"
  >
    <Body/>
    <Head/>
  </g>
}

// A rope that sags from the collar to the hand.
fn lead(to: Point, way: F64) -> Text {
  (x, y) = (@mouth.x - 26.0 * way, @mouth.y + 4.0)
  "M{x} {y} Q{(x + F64(to.x)) / 2.0} {max(y, F64(to.y)) + 34.0} {to.x} {to.y}"
}

view Body() {
  <ellipse class="shadow" cx="-60" cy="56" rx="40" ry="5"/>
  <Leg x={-72} is_offbeat={true}/>
  <Leg x={-42} is_offbeat={false}/>
  <path class="coat tail" d="M-88 8 q-12 -4 -11 -17 q10 3 17 11z"/>
  <Leg x={-81} is_offbeat={false}/>
  <Leg x={-51} is_offbeat={true}/>
  <path
    class="coat"
    d="M-91 14 q0 -17 19 -16 q14 2 24 -2 q8 -6 12 -18 l16 8 q-6 12 -8 26 q-2 20 -18 22 q-14 4 -30 0 q-15 -3 -15 -20z"
  />
  <path class="patch" d="M-80 -1 q8 -2 22 0 q3 14 -9 16 q-14 0 -13 -16z"/>
  <path class="collar" d="M-42 -8 q6 9 16 9"/>
  <circle class="bell" cx="-27" cy="6" r="4"/>
}

view Leg(x: Int, is_offbeat: Bool) {
  <g transform="translate({x} 26)">
    <g class="leg" class.offbeat={is_offbeat}>
      <path class="coat" d="M-5 -2 l2 26 h6 l2 -26z"/>
      <path class="hoof" d="M-3 24 h6 l1 5 h-7z"/>
    </g>
  </g>
}

view Head() {
  // The beard is the brush, and is dipped in whatever the goat has eaten.
  live tints = workbench.meals.map(sample => sample.tint)

  <g class="head">
    <path class="horn" d="M-22 -31 q-2 -16 -19 -17 q10 7 11 19z"/>
    <path class="horn" d="M-28 -29 q-6 -15 -23 -12 q12 5 15 16z"/>
    <g class="jaw">
      <g class="beard">
        <path class="coat" d="M-15 0 q-5 14 5 29 q11 -15 6 -29z"/>
        if @tints.first() is some(tint) {
          <Dip tint={tint} d="M-16 12 q1 8 6 17 v-19 q-3 4 -6 2z"/>
        }
        if @tints.last() is some(tint) {
          <Dip tint={tint} d="M-3.2 12 q-1 8 -6.8 17 v-19 q3 4 6.8 2z"/>
        }
        <path d="M-15 0 q-5 14 5 29 q11 -15 6 -29z"/>
      </g>
      <path class="coat" d="M-22 -8 q4 11 16 11 q6 0 6 -6z"/>
    </g>
    <path
      class="coat"
      d="M-37 -22 q2 -11 14 -11 q10 0 16 12 q10 7 10 13 q0 7 -9 6 q-28 0 -31 -20z"
    />
    <path class="patch ear" d="M-32 -24 q-15 -3 -21 9 q14 4 22 -4z"/>
    <path d="M-3 -12 q2 0 3 2 M-14 -6 q2 4 7 4"/>
    <g class="eye">
      <circle cx="-19" cy="-20" r="4.4"/>
      <path d="M-20.6 -20 h3.6"/>
    </g>
  </g>
}

view Dip(tint: Color, ...path) {
  <path class="dip" fill="rgb({red(tint)} {green(tint)} {blue(tint)})" .../>
}
