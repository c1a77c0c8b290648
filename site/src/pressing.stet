// What a mouse, a finger, a stylus and the keys each do at a fork.
//
//                        aims by          throws by
//     mouse              hovering         a click
//     finger or stylus   a first tap      a second tap, which also ends the aim
//     keys               the focus        Enter or Space
//
// Only the fork that's aimed at is thrown at, so any press on another just aims there. A finger
// can't hover, and a stylus may not be able to, so a stylus's hovering counts for nothing.
import browser
import ./aiming
import ./play

// Makes whatever is drawn for a fork answer to all of those.
pub view Pressable(fork: Size, children: view(), ...g) {
  live is_aimed_at = aiming.aim?.fork == fork

  // The press that's under way. Its kind is settled as it begins, since the focus that it then
  // brings aims too, and would make every first tap look like a second.
  var press: Press? = none

  fn aim_or_throw() {
    if @is_aimed_at { play.throw_as_aimed() } else { aiming.point_at(fork) }
  }

  fn finish_press() {
    match @press {
      some(:aim_only) => aiming.point_at(fork)
      some(:click) => aim_or_throw()
      some(:second_tap) => {
        aim_or_throw()

        // No pointer will leave the fork, and the next child has to aim for themselves.
        aiming.point_away_from(fork)
      }
      // A click that no pointer began, such as a screen reader's, works as Enter does.
      none => aim_or_throw()
    }

    @press = none
  }

  <g
    role="button"
    tabindex={if play.game.can_reach(fork) { 0 } else { -1 }}
    on.pointerenter={if is_hover(event) { aiming.point_at(fork) }}
    on.pointerleave={if is_hover(event) { aiming.point_away_from(fork) }}
    on.focus={aiming.point_at(fork)}
    on.pointerdown={@press = press_of(is_tap(event), @is_aimed_at)}
    on.click={finish_press()}
    on.keydown.enter={if not event.repeat { aim_or_throw() }}
    on.keydown.space.prevent={if not event.repeat { aim_or_throw() }}
    ...
  >
    // On the outer element, this handler would make the fork hold on to a pressed pointer.
    <g on.pointermove={if is_mouse_taking_over(event) { aiming.point_at(fork) }}>
      children()
    </g>
  </g>
}

type Press = aim_only | click | second_tap

table press_of(is_tapped: Bool, is_aimed_at: Bool) -> Press {
  _     | false => :aim_only
  false | true  => :click
  true  | true  => :second_tap
}

fn is_tap(event: PointerEvent) -> Bool { event.touch or event.pen }

// Chromium has the mouse enter and leave whatever is drawn under a stylus, though it never moves.
// So after a stylus, the mouse's hovering counts again only once it really moves or is pressed.
var is_stylus_latest = false

fn is_hover(event: PointerEvent) -> Bool { not is_tap(event) and not @is_stylus_latest }

// By that first move it has already entered the fork, so the move has to do the aiming.
fn is_mouse_taking_over(event: PointerEvent) -> Bool { not is_tap(event) and @is_stylus_latest }

task follow_pointers {
  document.on_pointerdown(event => note(event.pointer_type))
  document.on_pointermove(event => note(event.pointer_type))
}

fn note(kind: Str) {
  if kind != "touch" { @is_stylus_latest = kind == "pen" }
}
