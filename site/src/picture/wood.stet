// The tree itself: its leaves, its trunk and its branches.
import ../rules/game { Game }
import ../rules/species { Species }
import ../rules/tree { Fork, Tree }
import ./geometry { Point, bough, crotch, ground, middle, scatter }

const leaf_outline = "M -9 0 Q 0 -8 9 0 Q 0 8 -9 0 Z"

pub view Wood(tree: Tree, species: Species, forks: [Point]) {
  <g class="species-{species.name}" aria-hidden="true">
    // Each layer goes over the whole tree before the next, so that the clumps run together.
    for layer in 0..4 {
      for number, point in forks key number {
        <g transform="translate({point.svg()})">
          if layer < 3 { <Clump number={number} layer={layer}/> } else { <Sprigs number={number}/> }
        </g>
      }
    }
    <Boughs tree={tree} forks={forks}/>
  </g>
}

view Boughs(tree: Tree, forks: [Point]) {
  for number, fork in tree.forks key number {
    from = fork.parent.map(parent => forks[parent]) else crotch(fork)
    // The leader carries on from the top of the trunk, so it starts as thick as that ends.
    base = if fork.parent is none and fork.lane == 0 { 26.0 } else { 1.35 * girth(fork) }
    <path class="bark" d={bough(from, forks[number], base, 0.8 * girth(fork))}/>
  }
  <Trunk
    top={
      tree.forks.filter(fork => fork.parent is none).map(fork => crotch(fork).y).min() else ground
    }
  />
}

// A stronger branch is thicker.
fn girth(fork: Fork) -> F64 { 1.0 + 5.2 * F64(fork.limit).sqrt() }

view Clump(number: Int, layer: Int) {
  live size = 1.3 - 0.33 * F64(layer)

  <g class="leaves-{layer}">
    <circle cy={-8.0 * F64(layer)} r={58.0 * @size}/>
    for puff in 0..7 {
      angle = 0.9 * F64(puff) + scatter(number, layer)
      <circle
        cx={(54.0 * @size * angle.cos() - 3.0 * F64(layer)).round()}
        cy={(44.0 * @size * angle.sin() - 9.0 * F64(layer)).round()}
        r={(@size * (32.0 + 7.0 * scatter(number + puff, layer + 3))).round()}
      />
    }
  </g>
}

view Sprigs(number: Int) {
  for sprig in 0..6 {
    turn = (60.0 * F64(sprig) + 25.0 * scatter(number, sprig)).round()
    out = (56.0 + 14.0 * scatter(number + sprig, 9)).round()
    <g transform="rotate({turn}) translate({out} 0) rotate(35)">
      if sprig % 3 == 0 {
        <circle class="fruit" r="5"/>
      } else {
        <path class="leaf" d={leaf_outline}/>
      }
    </g>
  }
}

view Trunk(top: F64) {
  <g transform="translate({middle} {ground})">
    <path
      class="bark"
      d="M -62 6 Q -30 -4 -28 -60 L -13 {top - ground} a 13 16 0 0 1 26 0 L 27 -60 Q 30 -4 64 6 Q 30 10 14 4 Q -2 14 -18 4 Q -36 10 -62 6 Z"
    />
    <path
      class="grain"
      d="M -14 -16 q 4 -30 1 -58 M 13 -30 q -3 -22 -1 -44 M -4 -118 q 3 -14 1 -30"
    />
    <ellipse class="grain" cx="3" cy="-92" rx="6" ry="10"/>
  </g>
}

// These flutter down once, when they're first drawn.
pub view FallingLeaves(species: Species, from: Point) {
  <g class="species-{species.name}" transform="translate({from.svg()})" aria-hidden="true">
    for leaf in 0..9 {
      <g transform="translate({(64.0 * scatter(leaf, 6)).round()} {(30.0 * scatter(leaf, 7)).round()})">
        <path
          class="loose-leaf"
          style.--drift="{(60.0 * scatter(leaf, 8)).round()}px"
          style.animation-delay="{200 + 50 * leaf}ms"
          d={leaf_outline}
        />
      </g>
    }
  </g>
}

// A small picture of a whole game, with a dot for each shoe in the tree.
pub view Sketch(game: Game, species: Species) {
  live forks = game.tree.forks

  <svg class="species-{species.name}" viewBox="0 0 800 770" aria-hidden="true">
    for layer in 0..2 {
      for number, fork in @forks key number {
        at = geometry.unloaded(fork)
        <circle class="leaves-{layer}" cx={at.x} cy={at.y} r={96 - 24 * layer}/>
      }
    }
    <Boughs tree={game.tree} forks={@forks.map(fork => geometry.unloaded(fork))}/>
    for number, shoe in game.shoes key number {
      at = geometry.unloaded(@forks[shoe.fork else continue])
      <circle class="dot child-{shoe.owner.name}" cx={at.x} cy={at.y} r="24"/>
    }
  </svg>
}
