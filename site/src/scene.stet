// The whole picture, from the back to the front.
import ./aiming
import ./animation
import ./hinting
import ./picture/backdrop { Backdrop }
import ./picture/footwear { Gap, Lace, PlacedShoe, Weight }
import ./picture/geometry { Point }
import ./picture/kids { Blanket, Kid, Looks, Mood }
import ./picture/pose { Pose }
import ./picture/preview { Changes, Trails }
import ./picture/tags { Tag }
import ./picture/wood { FallingLeaves, Wood }
import ./play
import ./pointers
import ./rules/forecast { Forecast }
import ./rules/rivals { Rival }
import ./rules/shoes { Child }
import ./words

pub view Scene() {
  live species = play.bout.site.deal().species
  live loads = play.game.tree.loads(animation.now.shoes)

  <svg
    class="scene"
    viewBox="0 0 {geometry.width} {geometry.height}"
    role="group"
    aria-label="The tree"
    aria-busy={play.in_the_air is not none}
  >
    <Backdrop lateness={play.game.lateness()}/>
    <Wood tree={play.game.tree} species={@species} forks={animation.now.forks}/>
    for child in Child.all {
      <Blanket child={child}/>
      <Kid child={child} looks={looks_of(child, play.bout.rival)} mood={mood_of(child)}/>
    }
    for i, branch in animation.shaken key i {
      <FallingLeaves species={@species} from={geometry.unloaded(play.game.tree.forks[branch])}/>
    }
    <Shoes now={animation.now}/>
    if aiming.aim is some(throw) { <Trails game={play.game} throw={throw}/> }
    for fork, at in animation.now.forks key fork { <Fork fork={fork} at={at} load={@loads[fork]}/> }
    if aiming.aim is some(throw) {
      <Changes
        game={play.game}
        forecast={Forecast.of(play.game, throw)}
        forks={animation.now.forks}
      />
    }
  </svg>
}

table looks_of(child: Child, rival: Rival?) -> Looks {
  :first  | _           => :bob
  :second | none        => :tuft
  :second | some(:pip)  => :cap
  :second | some(:mo)   => :curls
  :second | some(:wren) => :plaits
}

fn mood_of(child: Child) -> Mood {
  match play.game.outcome {
    :playing if play.game.thrower() != child => :waiting
    :playing => if play.in_the_air is none { :aiming } else { :throwing }
    :won(winner) if winner == child => :cheering
    else => :glum
  }
}

type Press = aiming | click | second_tap

fn is_tap(event: PointerEvent) -> Bool { event.touch or event.pen }
fn is_hover(event: PointerEvent) -> Bool { not is_tap(event) and not pointers.is_stylus_latest }

table press_of(is_tapped: Bool, is_aimed_at: Bool) -> Press {
  _     | false => :aiming
  false | true  => :click
  true  | true  => :second_tap
}

view Fork(fork: Size, at: Point, load: Int) {
  live is_in_reach = play.game.can_reach(fork)
  live is_aimed_at = aiming.aim?.fork == fork
  live throw_here = if @is_aimed_at { aiming.aim } else { aiming.throw_to(fork) }
  live would_spill = @throw_here is some(throw) and not play.game.spills(throw).is_empty()

  // A finger can't hover, and a stylus may not, so their first tap on a fork only aims. That's
  // settled as a press begins, since the focus that it then brings aims too.
  var press = Press.click

  fn aim_or_throw() {
    if @is_aimed_at { play.throw_as_aimed() } else { aiming.point_at(fork) }
  }

  fn finish_press() {
    if @press == :aiming { aiming.point_at(fork) } else { aim_or_throw() }
    if @press == :second_tap { aiming.point_away_from(fork) }
    @press = :click
  }

  <g
    class="fork"
    id="fork-{fork}"
    role="button"
    tabindex={if @is_in_reach { 0 } else { -1 }}
    aria-label={words.fork_label(play.game, fork)}
    aria-current={hinting.hinted_throw?.fork == fork}
    aria-disabled={not @is_in_reach or not play.can_act}
    on.pointerenter={if is_hover(event) { aiming.point_at(fork) }}
    on.pointerleave={if is_hover(event) { aiming.point_away_from(fork) }}
    on.focus={aiming.point_at(fork)}
    on.pointerdown={@press = press_of(is_tap(event), @is_aimed_at)}
    on.click={finish_press()}
    on.keydown.enter={if not event.repeat { aim_or_throw() }}
    on.keydown.space.prevent={if not event.repeat { aim_or_throw() }}
  >
    // A mouse that takes over from a stylus is already here when it first moves. On the fork
    // itself, this handler would make it hold on to a pressed pointer.
    <g
      on.pointermove={if pointers.is_stylus_latest and not is_tap(event) { aiming.point_at(fork) }}
    >
      <rect class="target" x={at.x - 52.0} y={at.y - 36.0} width="104" height="112" rx="24"/>
      if hinting.hinted_throw?.fork == fork { <circle class="beacon" cx={at.x} cy={at.y} r="50"/> }
      <Tag
        fork={fork}
        at={at}
        load={load}
        limit={play.game.tree.forks[fork].limit}
        is_in_reach={@is_in_reach}
        ring={if @would_spill { :spills } else if @is_aimed_at { :aimed } else { :plain }}
      />
    </g>
  </g>
}

view Shoes(now: Pose) {
  <g aria-hidden="true">
    for number in play.game.winning_shoes() {
      <circle class="sparkle" cx={now.spots[number].at.x} cy={now.spots[number].at.y} r="36"/>
    }
    for number, spot in now.spots key number {
      home = pose.home(now.shoes, number)
      if spot.at != home { <Gap shoe={now.shoes[number]} at={home}/> }
      if spot.hangs_from is some(fork) { <Lace fork={now.forks[fork]} spot={spot}/> }
    }
    for number, spot in now.spots key number {
      <PlacedShoe
        class="shoe"
        id="shoe-{number}"
        role="presentation"
        class.at-hand={aiming.can_pick(number)}
        shoe={now.shoes[number]}
        spot={spot}
        on.click={aiming.pick(number)}
      />
    }
    for number, spot in now.spots key number { <Weight shoe={now.shoes[number]} spot={spot}/> }
  </g>
}
