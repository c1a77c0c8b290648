// The whole picture, from the back to the front.
import ./picture/backdrop { Backdrop }
import ./picture/footwear { Gap, Lace, PlacedShoe, Weight }
import ./picture/geometry { Point }
import ./picture/kids { Blanket, Kid, Mood }
import ./picture/pose { Pose }
import ./picture/tags { Tag }
import ./picture/wood { FallingLeaves, Wood }
import ./play
import ./rules/shoes { Child }
import ./words

pub view Scene() {
  live species = play.bout.site.deal().species
  live loads = play.game.tree.loads(play.now.shoes)

  <svg
    class="scene"
    viewBox="0 0 {geometry.width} {geometry.height}"
    role="group"
    aria-label="The tree"
    aria-busy={play.in_the_air is not none}
  >
    <Backdrop lateness={play.game.lateness()}/>
    <Wood tree={play.game.tree} species={@species} forks={play.now.forks}/>
    for child in Child.all {
      <Blanket child={child}/>
      <Kid child={child} looks={if child == :first { :bob } else { :cap }} mood={mood_of(child)}/>
    }
    for i, branch in play.shaken key i {
      <FallingLeaves species={@species} from={geometry.unloaded(play.game.tree.forks[branch])}/>
    }
    <Shoes now={play.now}/>
    for fork, at in play.now.forks key fork { <Fork fork={fork} at={at} load={@loads[fork]}/> }
  </svg>
}

fn mood_of(child: Child) -> Mood {
  match play.game.outcome {
    :playing if play.game.thrower() != child => :waiting
    :playing => if play.in_the_air is none { :aiming } else { :throwing }
    :won(winner) if winner == child => :cheering
    else => :glum
  }
}

view Fork(fork: Size, at: Point, load: Int) {
  live is_in_reach = play.game.can_reach(fork)

  <g
    class="fork"
    id="fork-{fork}"
    role="button"
    tabindex={if @is_in_reach { 0 } else { -1 }}
    aria-label={words.fork_label(play.game, fork)}
    aria-disabled={not @is_in_reach or not play.can_act}
    on.click={play.throw_at(fork)}
    on.keydown.enter={play.throw_at(fork)}
    on.keydown.space.prevent={play.throw_at(fork)}
  >
    <rect class="target" x={at.x - 52.0} y={at.y - 36.0} width="104" height="112" rx="24"/>
    <Tag
      fork={fork}
      at={at}
      load={load}
      limit={play.game.tree.forks[fork].limit}
      is_in_reach={@is_in_reach}
    />
  </g>
}

view Shoes(now: Pose) {
  <g aria-hidden="true">
    for number, spot in now.spots key number {
      home = pose.home(now.shoes, number)
      if spot.at != home { <Gap shoe={now.shoes[number]} at={home}/> }
      if spot.hangs_from is some(fork) { <Lace fork={now.forks[fork]} spot={spot}/> }
    }
    for number, spot in now.spots key number {
      <PlacedShoe class="shoe" shoe={now.shoes[number]} spot={spot}/>
    }
    for number, spot in now.spots key number { <Weight shoe={now.shoes[number]} spot={spot}/> }
  </g>
}
