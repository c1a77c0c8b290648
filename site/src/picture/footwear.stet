// The shoes. Each is drawn around the origin with its toe to the right, in its owner's colors.
import ../rules/shoes { Kind, Shoe }
import ./geometry { Point, mix }
import ./pose { Spot, blanket_scale, facing }

table outline(kind: Kind) -> Literal {
  :flip_flop => "M -25 6 H 23 a 4 4 0 0 1 0 8 H -25 a 4 4 0 0 1 0 -8 Z M -9 6 Q -3 -14 9 -9 Q 15 -6 17 6 H 11 Q 10 -3 5 -4 Q -1 -4 -3 6 Z"
  :clog      => "M -24 14 Q -29 0 -24 -9 Q -13 -3 -4 -14 Q 10 -3 28 -9 Q 27 13 8 14 H -6 L -8 10 H -12 L -13 14 Z"
  :sneaker   => "M -25 14 V -11 Q -24 -15 -20 -13 Q -13 -7 -8 -15 L -3 -17 Q 5 -5 17 -3 Q 27 -1 27 9 Q 27 14 23 14 Z"
  :welly     => "M -22 -28 H 4 L 2 -7 Q 5 -3 14 -1 Q 23 1 23 9 V 14 H -3 L -5 11 H -8 V 14 H -20 Z"
  :skate     => "M -21 6 L -20 -26 H -1 Q 0 -10 13 -8 Q 23 -6 23 2 V 6 Z"
}

// The pale parts, such as a sole or a cuff.
table trim(kind: Kind) -> Literal {
  :flip_flop => "M -25 6 H 23 v 3 H -25 Z"
  :clog      => "M -5 -8 l 4 -3 l 4 19 h -5 Z M 11 2 l 3 -3 l 3 3 l -3 3 Z"
  :sneaker   => "M -25 7 H 14 Q 13 0 17 -3 Q 27 -1 27 9 Q 27 14 23 14 H -25 Z M -2 -11 l 2 2 l -5 5 l -2 -2 Z M 4 -7 l 2 2 l -5 5 l -2 -2 Z"
  :welly     => "M -22 -28 H 4 L 3.4 -21 H -21.6 Z M -20 7 H 23 v 3 H -20 Z"
  :skate     => "M -21 2 H 23 V 6 H -21 Z M -10 -21 h 9 v 3 h -9 Z M -8 -15 h 10 v 3 h -10 Z"
}

pub view ShoeArt(shoe: Shoe) {
  <g class="child-{shoe.owner.name}" transform="scale({facing(shoe.owner)} 1)">
    <path class="halo" d={outline(shoe.kind)}/>
    <path class="leather" d={outline(shoe.kind)}/>
    <path class="trim" d={trim(shoe.kind)}/>
    <path class="seam" d={outline(shoe.kind)}/>
    if shoe.kind == :skate {
      <circle class="wheel" cx="-12" cy="11" r="5.5"/>
      <circle class="wheel" cx="13" cy="11" r="5.5"/>
    }
  </g>
}

pub view PlacedShoe(shoe: Shoe, spot: Spot, ...g) {
  live turn = (spot.tilt * facing(shoe.owner)).round()

  <g transform="translate({spot.at.svg()}) rotate({@turn}) scale({spot.scale.round_to(2)})" ...>
    <ShoeArt shoe={shoe}/>
  </g>
}

// This is under a shoe that stands, and by the heel of one that hangs. Each child's has its own
// shape.
pub view Weight(shoe: Shoe, spot: Spot) {
  live lean = (spot.tilt / pose.hanging_tilt).clamp(0.0, 1.0)
  live at = spot.at.moved(-16.0 * @lean * facing(shoe.owner), mix(24.0, 16.0, @lean))

  <g class="weight child-{shoe.owner.name}" transform="translate({@at.svg()})">
    <rect
      x="-10.5"
      y="-10.5"
      width="21"
      height="21"
      rx={if shoe.owner == :first { 11 } else { 3 }}
    />
    <text y="6">"{shoe.kind.weight}"</text>
  </g>
}

pub view Lace(fork: Point, spot: Spot) {
  <path class="lace" d="M {fork.svg()} L {spot.at.svg()}"/>
}

// The outline that a shoe leaves on its blanket while it's away.
pub view Gap(shoe: Shoe, at: Point) {
  <path
    class="gap child-{shoe.owner.name}"
    transform="translate({at.svg()}) scale({blanket_scale * facing(shoe.owner)} {blanket_scale})"
    d={outline(shoe.kind)}
  />
}
