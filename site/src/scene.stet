// The whole picture, from the back to the front.
import ./picture/backdrop { Backdrop }
import ./picture/footwear { Gap, Lace, PlacedShoe }
import ./picture/geometry
import ./picture/kids { Blanket, Kid }
import ./picture/pose { Pose }
import ./picture/tags { Tag }
import ./picture/wood { Wood }
import ./rules/game { Game }
import ./rules/shoes { Child }
import ./rules/species { Species }

pub view Scene(game: Game, species: Species) {
  live now = pose.at_rest(game.tree, game.shoes)
  live loads = game.tree.loads(@now.shoes)

  <svg
    class="scene"
    viewBox="0 0 {geometry.width} {geometry.height}"
    role="group"
    aria-label="The tree"
  >
    <Backdrop lateness={0.0}/>
    <Wood tree={game.tree} species={species} forks={@now.forks}/>
    for child in Child.all {
      <Blanket child={child}/>
      <Kid child={child} looks={if child == :first { :bob } else { :cap }} mood={:waiting}/>
    }
    <Shoes now={@now}/>
    for fork, at in @now.forks key fork {
      <Tag
        fork={fork}
        at={at}
        load={@loads[fork]}
        limit={game.tree.forks[fork].limit}
        is_in_reach={game.can_reach(fork)}
      />
    }
  </svg>
}

view Shoes(now: Pose) {
  <g aria-hidden="true">
    for number, spot in now.spots key number {
      home = pose.home(now.shoes, number)
      if spot.at != home { <Gap shoe={now.shoes[number]} at={home}/> }
      if spot.hangs_from is some(fork) { <Lace fork={now.forks[fork]} spot={spot}/> }
    }
    for number, spot in now.spots key number {
      <PlacedShoe class="shoe" shoe={now.shoes[number]} spot={spot}/>
    }
  </g>
}
