// The children, in their socks, each with a blanket for their shoes.
import ../rules/shoes { Child }
import ./geometry { Point, ground, middle }
import ./pose { blanket, facing }

pub type Looks = bob | cap | curls | plaits | tuft
pub type Mood = waiting | aiming | throwing | cheering | glum

fn feet(child: Child) -> Point {
  Point { x: middle - facing(child) * 300.0, y: ground + 14.0 }
}

pub fn hand(child: Child) -> Point { feet(child).moved(facing(child) * 52.0, -110.0) }

pub view Blanket(child: Child) {
  <g class="child-{child.name}" transform="translate({blanket(child).svg()})">
    <path class="blanket" d="M -184 -30 H 184 L 194 36 H -194 Z"/>
    <path class="hem" d="M -179 -24 H 179 L 187 30 H -187 Z"/>
  </g>
}

pub view Kid(child: Child, looks: Looks, mood: Mood) {
  <g
    class="kid child-{child.name} looks-{looks.name} mood-{mood.name}"
    transform="translate({feet(child).svg()}) scale({facing(child)} 1)"
  >
    <ellipse class="shadow" rx="30" ry="6"/>
    <g class="figure">
      <g transform="translate(-13 -74)"><Arm side="back"/></g>
      <path class="legs" d="M -8 -36 V -14 M 8 -36 V -14"/>
      <path class="socks" d="M -8 -15 V -4 h 7 M 8 -15 V -4 h 7"/>
      <path class="stripes" d="M -12 -15 h 8 M 4 -15 h 8"/>
      <path class="shorts" d="M -16 -48 H 16 L 17 -28 H 2 L 0 -35 L -2 -28 H -17 Z"/>
      <path class="jumper" d="M -18 -44 V -68 Q -18 -83 0 -83 Q 18 -83 18 -68 V -44 Z"/>
      <path class="knit" d="M -18 -65 H 18 M -18 -55 H 18"/>
      <g transform="translate(1 -101)"><Head looks={looks} mood={mood}/></g>
      <g transform="translate(13 -74)"><Arm side="front"/></g>
    </g>
  </g>
}

view Arm(side: Literal) {
  <g class="arm arm-{side}">
    <path class="sleeve" d="M 0 0 V 25"/>
    <circle class="skin" cy="31" r="5.5"/>
  </g>
}

table mouth(mood: Mood) -> Literal {
  :cheering            => "M 1 8 h 13 q -1 8 -6.5 8 t -6.5 -8 Z"
  :glum                => "M 3 13 q 4 -4 9 0"
  :aiming or :throwing => "M 5 11 l 7 -2"
  :waiting             => "M 3 9 q 5 5 10 -1"
}

table hair(looks: Looks) -> Literal {
  :bob    => "M -23 14 Q -30 -26 2 -24 Q 24 -22 22 -6 Q 6 -6 -3 -13 Q -6 -2 -11 0 L -10 15 Z"
  :cap    => "M -21 4 V -10 H -6 Q -9 0 -14 0 L -15 6 Z"
  :curls  => "M -17 9 a 9 9 0 0 1 -7 -15 a 10 10 0 0 1 8 -17 a 11 11 0 0 1 20 -3 a 10 10 0 0 1 16 15 q -14 3 -26 -1 q -6 6 -11 21 Z"
  :plaits => "M -19 6 Q -28 -24 2 -23 Q 22 -22 21 -7 Q 6 -8 0 -15 Q -5 -2 -13 1 q -1 12 -8 15 q 3 10 -6 15 q -6 -7 -1 -14 q 0 -8 9 -11 Z"
  :tuft   => "M -20 4 Q -25 -18 -8 -21 l -2 -8 l 10 6 l 4 -8 l 4 9 Q 21 -20 21 -8 Q 4 -14 -8 -9 L -14 4 Z"
}

view Head(looks: Looks, mood: Mood) {
  <g class="head">
    <circle class="skin" r="21"/>
    <path class="hair" d={hair(looks)}/>
    if looks == :cap {
      <path class="jumper" d="M -22 -7 Q -20 -26 1 -25 Q 18 -25 20 -13 L 34 -12 q 2 5 -3 5 Z"/>
    }
    if looks == :plaits {
      <path
        class="line"
        d="M -4 0 a 6 6 0 1 0 12 0 a 6 6 0 1 0 -12 0 M 9 0 a 6 6 0 1 0 12 0 a 6 6 0 1 0 -12 0"
      />
    }
    <circle class="cheek" cx="-4" cy="8" r="4"/>
    <circle class="eye" cx="3" r="2.2"/>
    <circle class="eye" cx="14" r="2.2"/>
    <path class="line mouth" d={mouth(mood)}/>
  </g>
}
