// The title, and the choice of game.
import ./play
import ./rules/rivals { Rival }

pub view Masthead() {
  <header class="masthead">
    <h1>"Both Shoes Up the Tree"</h1>
    <div class="choices">
      <select
        aria-label="Rival"
        value={play.bout.rival?.name else "friend"}
        on.change={play.play_against(Rival.from_name(value))}
      >
        for rival in Rival.all {
          <option value={rival.name}>"vs {rival.label} {stars(rival)}"</option>
        }
        <option value="friend">"vs a friend"</option>
      </select>
    </div>
  </header>
}

fn stars(rival: Rival) -> Text { "★".repeat(Int(rival) + 1) }
