// The rules, as a player needs them, and the keys.
import icons { Icon }
import widgets/dialog
import widgets/shortcuts
import ./keys
import ./picture/footwear { ShoeArt }
import ./picture/geometry { Point }
import ./picture/tags { Tag }
import ./rules/game { rounds }
import ./rules/shoes { Shoe }

pub view Help(on.close) {
  <dialog.Dialog class="help" aria-label="How to play" on.close={on.close()}>
    <header>
      <h2>"How to play"</h2>
      <button class="ghost icon" aria-label="Close" on.click={on.close()}>
        <Icon name={icons.x}/>
      </button>
    </header>
    <ul class="rules">
      <Rule
        title="Throw a shoe."
        words="It lands on whichever fork you choose. A fork with a dashed tag is too high to reach."
      >
        <ShoeArt shoe={Shoe { owner: :first, kind: :skate }}/>
      </Rule>
      <Rule
        title="Weight bears on every branch down to the trunk."
        words="This branch carries 3 in all, on its own fork and beyond, and can hold 5."
      >
        <Tag fork={0} at={Point { x: 3.0, y: 4.0 }} load={3} limit={5} is_in_reach={true}/>
      </Rule>
      <Rule
        title="An overloaded branch dips."
        words="All that it carries drops straight down, to the next fork below that isn’t dipping, which may be overloaded in turn. The highest goes first, so a twig goes before its limb."
      >
        <Tag fork={0} at={Point { x: 3.0, y: 4.0 }} load={6} limit={5} is_in_reach={true}/>
      </Rule>
      <Rule
        title="The first matching pair on the ground wins."
        words="Any shoe that comes down goes back to its owner, who can throw it again."
      >
        <g transform="translate(-10 -9)">
          <ShoeArt shoe={Shoe { owner: :first, kind: :sneaker }}/>
        </g>
        <g transform="translate(10 9)"><ShoeArt shoe={Shoe { owner: :first, kind: :sneaker }}/></g>
      </Rule>
    </ul>
    <p class="muted">
      "You have to throw if you can, and you miss your turn if you can’t. If one spill completes both pairs, the thrower loses. It’s a draw if nobody can throw, or when the sun sets after {rounds} rounds."
    </p>
    <p class="muted">
      "“Look back” steps through a game, marks each throw, and lets you try again from one of your own. A mark sees no further than a hint, so a throw that’s safe for now may still lose in the end."
    </p>
    <p class="muted">
      "“Copy link” gives you a link to the tree that you’re on, to send or to keep. It opens the same tree for everyone, with the same shoes and limits, and carries no throws, rival or stars."
    </p>
    <div class="wide-only">
      <p class="muted">"Tab goes from fork to fork, and Enter throws."</p>
      <shortcuts.Sheet commands={keys.commands}/>
      <p class="muted">"While you look back:"</p>
      <shortcuts.Sheet commands={keys.looking_commands}/>
    </div>
  </dialog.Dialog>
}

view Rule(title: Str, words: Str, children: view()) {
  <li>
    <svg viewBox="-44 -34 88 68" aria-hidden="true">children()</svg>
    <p><b>{title}</b>" {words}"</p>
  </li>
}
