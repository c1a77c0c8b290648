// The title, and the choice of game.
import icons { Icon }
import ./chooser { Chooser }
import ./copying
import ./help { Help }
import ./play
import ./rules/rivals { Rival }
import ./sounds
import ./words

pub view Masthead() {
  var is_choosing = false
  var is_learning = false
  live sound_label = if sounds.is_muted { "Turn sound on" } else { "Turn sound off" }

  <header class="masthead">
    <div class="title">
      <h1>"Both Shoes Up the Tree"</h1>
      <button
        class="ghost icon"
        aria-label={@sound_label}
        data-tip={@sound_label}
        on.click={sounds.toggle()}
      >
        <Icon name={if sounds.is_muted { icons.volume_x } else { icons.volume_2 }}/>
      </button>
      <button
        class="ghost icon"
        aria-label="How to play"
        data-tip="How to play"
        on.click={@is_learning = true}
      >
        <Icon name={icons.circle_question_mark}/>
      </button>
    </div>
    <div class="choices">
      <button aria-haspopup="dialog" on.click={@is_choosing = true}>
        <Icon name={icons.trees}/>
        <span>{words.title(play.bout.site)}</span>
        <Icon name={icons.chevron_down}/>
      </button>
      <select
        aria-label="Rival"
        value={play.bout.rival?.name else "friend"}
        on.change={play.play_against(Rival.from_name(value))}
      >
        for rival in Rival.all {
          <option value={rival.name}>"vs {rival.label} {"★".repeat(rival.stars())}"</option>
        }
        <option value="friend">"vs a friend"</option>
      </select>
    </div>
    <button id="copy-link" class="copy-link" on.click={copying.copy_link()}>"Copy link"</button>
    if copying.status is :refused(link) { <CopyByHand link={link}/> }
    <p class="goal">{words.goal(play.bout)}</p>
  </header>
  if @is_learning { <Help on.close={@is_learning = false}/> }
  if @is_choosing { <Chooser on.close={@is_choosing = false}/> }
}

view CopyByHand(link: Str) {
  <div class="by-hand">
    <p role="alert">"Your browser wouldn’t copy this:" <span>{link}</span></p>
    <button
      class="ghost icon"
      aria-label="Hide the link"
      on.click={
        copying.dismiss()
        Window.focus("copy-link")
      }
    >
      <Icon name={icons.x}/>
    </button>
  </div>
}
