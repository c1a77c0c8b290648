// What a throw would do, drawn over the tree.
import ../rules/forecast { Forecast }
import ../rules/game { Game, Throw }
import ./film
import ./footwear { PlacedShoe }
import ./geometry { Point }
import ./kids

// The thrown shoe's arc, the way down of each shoe that would fall, and a ghost where each stops.
pub view Trails(game: Game, throw: Throw) {
  live landings =
    film.beats(game, throw).filter(beat => beat.motion == :landing).map(beat => beat.to)
  live lodged = @landings[0]

  // Shoes that fall down one lane land in a heap, where their ghosts couldn't be counted.
  live settled = @landings[@landings.size - 1].spread_out(Forecast.of(game, throw).freed)
  live hand = kids.hand(game.thrower())
  live target = @lodged.forks[throw.fork]
  live peak = @hand.toward(@target, 0.35).moved(0.0, -260.0)

  <g class="trails" aria-hidden="true">
    <path
      class="trail child-{game.thrower().name}"
      d="M {@hand.svg()} Q {@peak.svg()} {@target.svg()}"
    />
    for number, shoe in @settled.shoes key number {
      (start, end) = (@lodged.spots[number], @settled.spots[number])
      has_fallen = shoe != @lodged.shoes[number]
      if has_fallen {
        <Drop class="child-{shoe.owner.name}" from={start.at} to={end.at}/>
      }
      if has_fallen or number == throw.shoe {
        <PlacedShoe class="ghost-shoe" shoe={shoe} spot={end}/>
      }
    }
  </g>
}

view Drop(from: Point, to: Point, ...g) {
  live tip = to.moved(0.0, -30.0)

  // It keeps to its lane for as long as it can, and only then turns toward its ghost.
  live bend = Point { x: from.x, y: @tip.y - 10.0 }
  live line = "M {from.svg()} C {@bend.svg()} {@tip.moved(0.0, -60.0).svg()} {@tip.svg()}"

  <g ...>
    <path class="casing" d={@line}/>
    <path class="trail drop" d={@line}/>
    <path class="arrow" d="M {@tip.svg()} m -8 -7 l 8 13 l 8 -13 Z"/>
  </g>
}

// A note over each tag whose branch would dip, or would end up with a different load.
pub view Changes(game: Game, forecast: Forecast, forks: [Point]) {
  live before = game.tree.loads(game.shoes)
  live after = game.tree.loads(forecast.after.shoes)

  <g aria-hidden="true">
    for branch, at in forks key branch {
      if forecast.dips.first_where(dip => dip.branch == branch) is some(dip) {
        <Change at={at} text="load {dip.load}" is_dip={true}/>
      } else if @after[branch] != @before[branch] {
        <Change at={at} text="→ {@after[branch]}" is_dip={false}/>
      }
    }
  </g>
}

// There's room for seven characters before the next lane's tag, so a dip is said on a second line.
view Change(at: Point, text: Str, is_dip: Bool) {
  live width = if is_dip { 70.0 } else { 16.0 + 8.4 * F64(text.char_count()) }
  live height = if is_dip { 42.0 } else { 25.0 }

  <g
    class="change"
    class.dip={is_dip}
    transform="translate({at.moved(-18.0, -20.0 - @height).svg()})"
  >
    <rect width={@width} height={@height} rx="8"/>
    <text x={@width / 2.0} y="18">
      {text}
      if is_dip { <tspan x={@width / 2.0} y="35">" dips"</tspan> }
    </text>
  </g>
}
