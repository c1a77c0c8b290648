// The tag on each fork, which gives its branch's letter, load and limit.
import ./geometry { Point }

pub fn letter(fork: Size) -> Char { Char(u8(Int('A') + fork)) }

pub type Ring = plain | aimed | spills

const tag_width = 64.0

pub view Tag(
  fork: Size,
  at: Point,
  load: Int,
  limit: Size,
  is_in_reach: Bool,
  ring: Ring = :plain,
) {
  // The tag fills from the left as the load grows.
  live empty_share = 1.0 - min(F64(load) / F64(max(limit, 1)), 1.0)

  <g
    class="tag"
    class.full={load == limit}
    class.over={load > limit}
    class.high={not is_in_reach}
    style.translate="{at.x.round_to(1)}px {at.y.round_to(1)}px"
  >
    if ring != :plain {
      <rect class="ring-{ring.name}" x="-39" y="-22" width="78" height="44" rx="22"/>
    }
    <rect class="plate" x={-tag_width / 2.0} y="-15" width={tag_width} height="30" rx="15"/>
    <rect
      class="gauge"
      x={-tag_width / 2.0}
      y="-15"
      width={tag_width}
      height="30"
      rx="15"
      style.clip-path="inset(0 {(100.0 * @empty_share).round()}% 0 0)"
    />
    <rect class="rim" x={-tag_width / 2.0} y="-15" width={tag_width} height="30" rx="15"/>
    <text class="load" class.long={load >= 10} y="7">
      "{load}"<tspan class="limit">"/{limit}"</tspan>
    </text>
    <circle class="pin" cx="-31" cy="-17" r="11"/>
    <text class="letter" x="-31" y="-12">"{letter(fork)}"</text>
  </g>
}
