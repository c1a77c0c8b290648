// The whole picture, from the back to the front.
import ./aiming
import ./animation
import ./hinting
import ./picture/backdrop { Backdrop }
import ./picture/footwear { Gap, Lace, PlacedShoe, Weight }
import ./picture/geometry { Point }
import ./picture/kids { Blanket, Kid, Looks, Mood }
import ./picture/pose { Pose }
import ./picture/preview { Changes, Trails }
import ./picture/tags { Tag }
import ./picture/wood { FallingLeaves, Wood }
import ./play
import ./pressing { Pressable }
import ./rules/forecast { Forecast }
import ./rules/rivals { Rival }
import ./rules/shoes { Child }
import ./words

pub view Scene() {
  live species = play.bout.site.deal().species
  live loads = play.game.tree.loads(animation.now.shoes)

  <svg
    class="scene"
    viewBox="0 0 {geometry.width} {geometry.height}"
    role="group"
    aria-label="The tree"
    aria-busy={play.in_the_air is not none}
  >
    <Backdrop lateness={play.game.lateness()}/>
    <Wood tree={play.game.tree} species={@species} forks={animation.now.forks}/>
    for child in Child.all {
      <Blanket child={child}/>
      <Kid child={child} looks={looks_of(child, play.bout.rival)} mood={mood_of(child)}/>
    }
    for i, branch in animation.shaken key i {
      <FallingLeaves species={@species} from={geometry.unloaded(play.game.tree.forks[branch])}/>
    }
    <Shoes now={animation.now}/>
    if aiming.aim is some(throw) { <Trails game={play.game} throw={throw}/> }
    for fork, at in animation.now.forks key fork { <Fork fork={fork} at={at} load={@loads[fork]}/> }
    if aiming.aim is some(throw) {
      <Changes
        game={play.game}
        forecast={Forecast.of(play.game, throw)}
        forks={animation.now.forks}
      />
    }
  </svg>
}

table looks_of(child: Child, rival: Rival?) -> Looks {
  :first  | _           => :bob
  :second | none        => :tuft
  :second | some(:pip)  => :cap
  :second | some(:mo)   => :curls
  :second | some(:wren) => :plaits
}

fn mood_of(child: Child) -> Mood {
  match play.game.outcome {
    :playing if play.game.thrower() != child => :waiting
    :playing => if play.in_the_air is none { :aiming } else { :throwing }
    :won(winner) if winner == child => :cheering
    else => :glum
  }
}

view Fork(fork: Size, at: Point, load: Int) {
  live is_in_reach = play.game.can_reach(fork)
  live is_aimed_at = aiming.aim?.fork == fork
  live throw_here = if @is_aimed_at { aiming.aim } else { aiming.throw_to(fork) }
  live would_spill = @throw_here is some(throw) and not play.game.spills(throw).is_empty()

  <Pressable
    fork={fork}
    class="fork"
    id="fork-{fork}"
    aria-label={words.fork_label(play.game, fork)}
    aria-current={hinting.hinted_throw?.fork == fork}
    aria-disabled={not @is_in_reach or not play.can_act}
  >
    <rect class="target" x={at.x - 52.0} y={at.y - 36.0} width="104" height="112" rx="24"/>
    if hinting.hinted_throw?.fork == fork { <circle class="beacon" cx={at.x} cy={at.y} r="50"/> }
    <Tag
      fork={fork}
      at={at}
      load={load}
      limit={play.game.tree.forks[fork].limit}
      is_in_reach={@is_in_reach}
      ring={if @would_spill { :spills } else if @is_aimed_at { :aimed } else { :plain }}
    />
  </Pressable>
}

view Shoes(now: Pose) {
  <g aria-hidden="true">
    for number in play.game.winning_shoes() {
      <circle class="sparkle" cx={now.spots[number].at.x} cy={now.spots[number].at.y} r="36"/>
    }
    for number, spot in now.spots key number {
      home = pose.home(now.shoes, number)
      if spot.at != home { <Gap shoe={now.shoes[number]} at={home}/> }
      if spot.hangs_from is some(fork) { <Lace fork={now.forks[fork]} spot={spot}/> }
    }
    for number, spot in now.spots key number {
      <PlacedShoe
        class="shoe"
        id="shoe-{number}"
        role="presentation"
        class.at-hand={aiming.can_pick(number)}
        shoe={now.shoes[number]}
        spot={spot}
        on.click={aiming.pick(number)}
      />
    }
    for number, spot in now.spots key number { <Weight shoe={now.shoes[number]} spot={spot}/> }
  </g>
}
