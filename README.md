# Both Shoes Up the Tree

Two children have their shoes stuck in a tree, and a few odd ones to throw. Lodge a shoe in a fork, overload a branch, and shake a matching pair of your own loose while your rival's stays stuck.

    stet run --watch    # serves it at http://127.0.0.1:8080
    stet release        # writes the site to site/dist

It's written in Stet, whose pages are experimental. It has only been tried in Chromium, and its tests and `stet run` need Node 22.15 or later.

## Playing

Pick a shoe, and point at a fork to see what would fall and who would get what back. Click to throw. On a touch screen the first tap aims and the second throws. With a keyboard, Tab aims, Enter throws, S picks the next shoe, H gives a hint and U undoes.

The orchard has nine trees that each hide a sure win in two to four throws, and any number of wild ones. Play a friend on the same screen, or one of three rivals. Pip thinks about this throw alone, Mo looks two throws ahead and Wren three. Beating them at a puzzle earns one, two or three stars, with or without hints. Choosing another tree or rival starts a new game. The browser keeps the stars and the game in progress.

## The rules

- A shoe lands on whichever fork it's thrown at. The highest forks are out of reach.
- A branch's load is the weight of all the shoes on its own fork and beyond it.
- A branch whose load is over its limit dips, and spills all of those shoes. Each falls straight down, to the next fork that isn't dipping or to the ground.
- The highest overloaded branch dips first, so spills go from the tips inward. The loads are then weighed again.
- A shoe on the ground is its owner's to throw. The first child with a matching pair there wins.

[The brief](SPEC.md) left these open:

- If one spill completes both pairs, the thrower loses. Otherwise a child who was losing could usually force a tie by bringing everything down.
- A child has to throw if they can, even half of a pair. One who has nothing to throw misses their turn.
- It's a draw if nobody can throw, or at dusk, after ten rounds.

## What's proved

`stet prove` proves these for every tree and every game. Apart from the end of a cascade, they're about calls that return, and don't rule out a panic.

- Each branch's load is exactly the weight of the shoes beyond it (`Tree.loads`).
- A branch dips only if it's overloaded and nothing further out on it is. It spills every shoe that it carries and no other, each to the nearest fork that's in its way (`cascade`, `Tree.landing`).
- In a cascade, shoes only fall, and none is lost or changes its owner or kind. Every cascade ends, and between throws no branch is overloaded.
- A thrown shoe lands where it was aimed. The game is won by the child whose pair a spill completes first, with a tie going against the thrower. It never goes on, or ends in a draw, with a pair on the ground (`Game`, `first_with_pair`).
- The throw that's chosen for a rival or a hint is always allowed. It never hands the game to the other child unless every throw would, and it never passes up a throw that wins (`advise`).
- The search says that a win is sure exactly when it is, so when a hint promises one, it's there against any defense (`Search.wins_by`).
- The shoes that a forecast says will reach the ground are just the ones that do (`Forecast.of`).

## What's only tested

- Which throws are allowed, and that each deal starts as it should.
- That each puzzle can be won in the number of throws that it states and no fewer, and that a few sample wild trees can't be won by force in two rounds.
- That Wren beats Mo and Mo beats Pip over a set of games, and that they guard against a loss on a later throw.
- All that the page draws and says, and that it passes the right game to the rules: the tags, the forecasts, the animation, the pointer, touch and keys, Undo, the stars and saving.

A game is tested with the sound on, but no test hears it.

## The code

| In site/src | What it has |
|-|-|
| rules/ | The game, the search, the rivals and the trees, with no vars or views |
| picture/ | The SVG drawings, where everything goes, and the animation of a throw |
| play.stet | The game in progress, and all that can be done to it |
| words.stet | The sentences about a game |
| the rest | The scene, the controls, the dialogs, the keys and the sounds |

A saved game is only a deal and a list of throws. So a change to how deals are made changes the puzzles, which their tests will notice.

The page uses Stet's look, icons, dialogs, tooltips and shortcuts. It leaves out extra/undo, since the list of throws is already the history, and has to outlast a reload. The fields are always in daylight colors, so there's no dark mode.
