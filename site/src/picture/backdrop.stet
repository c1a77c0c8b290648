// The sky and the fields. They run far past the picture's edges, to fill a window of any shape.
import ./geometry { ground, mix, scatter }

// The sun sinks as `lateness` goes from 0 to 1.
pub view Backdrop(lateness: F64) {
  <g aria-hidden="true">
    <g class="sun" style.translate="{mix(745.0, 860.0, lateness)}px {mix(70.0, 590.0, lateness)}px">
      <circle r="72" opacity="0.18"/>
      <circle r="54" opacity="0.3"/>
      <circle r="38"/>
    </g>
    <Cloud x={-150.0} y={190.0} size={1.2}/>
    <Cloud x={30.0} y={70.0} size={0.7}/>
    <Cloud x={900.0} y={280.0} size={0.9}/>
    <Cloud x={-480.0} y={90.0} size={0.8}/>
    <path
      class="far-hills"
      d="M -2400 600 H -900 Q -600 600 -350 550 T 150 570 T 650 570 T 1150 560 T 1650 600 H 3200 V 900 H -2400 Z"
    />
    for x in [-520, -230, -170, 620, 905, 960, 1300] {
      <g class="far-tree" transform="translate({x} {640.0 + 8.0 * scatter(x, 0)})">
        <path d="M -3 12 V -24 H 3 V 12 Z"/>
        <circle cy="-38" r={24.0 + 5.0 * scatter(x, 1)}/>
      </g>
    }
    <path
      class="near-hills"
      d="M -2400 640 H -700 Q -400 610 -100 635 T 500 640 T 1100 630 T 1700 640 H 3200 V 900 H -2400 Z"
    />
    <path class="lawn" d="M -2400 720 Q 400 650 3200 720 V 3000 H -2400 Z"/>
    <ellipse class="shade" cx={geometry.middle} cy={ground + 2.0} rx="260" ry="20"/>
    for tuft in 0..44 {
      x = -700.0 + 50.0 * F64(tuft) + 20.0 * scatter(tuft, 2)
      <g transform="translate({x.round()} {(ground + 48.0 + 56.0 * scatter(tuft, 3)).round()})">
        <path class="tuft" d="M -4 0 l -3 -8 M 0 0 v -11 M 4 0 l 3 -8"/>
        if tuft % 3 == 0 { <circle class="daisy" cy="-13" r="3"/> }
      </g>
    }
  </g>
}

view Cloud(x: F64, y: F64, size: F64) {
  <path
    class="cloud"
    transform="translate({x} {y}) scale({size})"
    d="M -70 20 a 22 22 0 0 1 8 -42 a 36 36 0 0 1 68 -12 a 28 28 0 0 1 42 16 a 19 19 0 0 1 6 38 Z"
  />
}
