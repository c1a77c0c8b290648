# Both Shoes Up the Tree

Two children have their shoes stuck in a tree, and a few odd ones to throw. Lodge a shoe in a fork, overload a branch, and shake a matching pair of your own loose while your rival's stays stuck.

    stet run --watch    # serves it at http://127.0.0.1:8080
    stet release        # writes the site to site/dist

It's written in Stet, whose pages are experimental. It has only been tried in Chromium, and its tests and `stet run` need Node 22.15 or later.

## Playing

Pick a shoe, and point at a fork to see what would fall and who would get what back. A note over a tag gives the load that its branch would end up with, or the load that would make it dip. Click to throw. On a touch screen the first tap aims and the second throws. A stylus works just like a finger, even one that can hover, so its hovering aims at nothing. With a keyboard, Tab aims, Enter throws, S picks the next shoe, H gives a hint and U undoes, even while the list of rivals has the focus. A key that's held down acts once. A throw is always the one that was forecast, so a click or Enter on any other fork only aims there.

In any window that's at least 360 by 640, or at least 640 by 360, the tree shrinks so that every fork, the shoes to throw and the whole sentence that says a throw wins, loses or draws are in view together. That also goes for 360 by 640 with the browser's text size at 20. Aiming moves no fork.

The orchard has nine trees that each hide a sure win in two to four throws, and any number of wild ones. Play a friend on the same screen, or one of three rivals. Beating a rival at a puzzle earns one, two or three stars, with or without hints. Choosing another tree or rival starts a new game.

"A wild tree" and "Find a wild tree" never pick a tree whose first hint is bleak, whoever the rival is, or one on which either child can force a win in the first two rounds. That first hint sees three of the second child's throws, so a win that takes them four or more isn't ruled out.

| Who | Sees a sure win within this many of their own throws | Sees a sure loss within this many of the other child's |
|-|-|-|
| Pip | 1 | 0, so only a throw that hands over the game at once |
| Mo | 2 | 1 |
| Wren | 3 | 3 |
| A hint | 4 | 3 |

In looking ahead, a missed turn counts as a throw, and an ending is in sight only if the game is over by the last throw that's counted. Very rarely, a child is left with nothing but throws that hand over the game. That ending comes a turn after the winner's last throw, so it counts as one throw more: Pip doesn't see it coming, and a hint may promise a win in two throws that takes only one. "Soonest" and "longest" are counted in the same way, so two endings that are a single turn apart may count as equal. That's meant: the rivals and hints needn't count single turns.

## Links

"Copy link" works at any moment, and changes no game, offer or star. It puts the tree's link on the clipboard, and says "Link copied" for a few seconds. If the browser refuses, the link is shown to copy by hand, until it's closed or the tree changes.

**A link carries only the tree: no throws, rival or stars.** It's the page's address, followed by `?tree=` and a puzzle's number, as in `?tree=6`, or a wild tree's kind and number, as in `?tree=apple-359803`. It opens the same tree for everyone, with the same shoes and limits.

- Opening a link is choosing its tree in the orchard. The rival is the one that you'd have had without it, a game that it replaces is offered back as usual, and a game that's already on that tree carries on. A puzzle earns stars as usual.
- A link is followed once, and then leaves the address bar, so a reload keeps the game that you've gone on to.
- If a link names none of the game's trees, the page opens as it would have without it, and says "That link doesn't lead to a tree." That outlasts a reload and a rival's throw, and goes when a person throws or chooses a tree.
- A tree has to be spelled as "Copy link" spells it, so `06` and `Apple-359803` name none. Nor does a kind and number on which either child could force a win in the first two rounds, since no wild tree is like that.
- A link or a saved game opens its wild tree even if the first hint there is bleak.
- Anything else in the address is ignored, and isn't copied.

On a phone, "Copy link" is beside the page's title, and the words about a link are in the sky, so they move nothing and hide no fork. The tree shrinks to make room for a link that has to be copied by hand.

## Looking back

"Look back" works once a game has a throw, while no cascade is showing and the game is over or awaits a person. It opens at the first throw, and shows the tree and the shoes as they were just before it, with its forecast, its story and its mark. Previous and Next step through both children's throws, and stop at the ends. So do the left and right arrow keys, unless the list of rivals has the focus. Choosing a throw in the list goes to it, and Done or Escape returns to the game. On a desktop the list scrolls to keep the throw that's shown in view, and moves nothing else. A mark's arrival doesn't pull the list back if you've scrolled away from that throw. In a window too short for the list, you still scroll down to it yourself.

Meanwhile no throw can be made, and Hint, Undo, S, H and U do nothing. A hint that was still being searched for is dropped. Looking back changes no game, offer or star. A reload, the browser's Back or Forward, a new tree, a new rival, Start over or "Back to last game" ends it, and treats the whole game as it always does.

Every throw, a rival's too, gets the first of these marks that fits. **A mark sees no further than a hint,** and counts throws in the same way, so a throw that's "Safe for now" may still lose in the end.

| Mark | When |
|-|-|
| Wins | It wins at once. |
| Sure win in N | It makes sure of a win in sight. N is the fewest throws, counting this one, even if another throw was quicker. |
| Missed a win in N | A hint would have promised a win in N. It adds ", and walked into a loss" if the other child can now force a win in sight. |
| No way out | A hint would have been bleak. |
| Walked into a loss | The other child can now force a win in sight. |
| Draws | It ends the game. |
| Safe for now | Any other throw. |

A missed win and "Walked into a loss" are slips. The list shows marks only while you look back, and gives each slip a warning sign. At a slip, "Show better throw" swaps the forecast and the story for those of the throw that a hint would give there, until it's pressed again or you go to another throw. Marks arrive one by one, earliest first, and until then a throw says "Thinking…". Stepping doesn't wait for them. With no worker, each one holds up the page while it's worked out, as a hint does, so none is begun while you're stepping.

At a person's throw, "Try from here" ends the looking and cuts the game back to just before that throw, with the same tree and rival. Play goes on as usual, and can earn stars.

On a phone as small as 360 by 640, every fork, the mark, Previous and Next are in view together, and stepping doesn't move those buttons.

## What's kept

- A throw, a person's or a rival's, counts as it leaves the hand, along with any stars that it wins. So a reload or a new tree during its cascade loses neither. Undo takes back a throw that's in the air, and never removes stars.
- A new tree, a new rival or Start over replaces the game without asking. If that game was unfinished and had a throw, "Back to last game" restores its tree, rival and throws, and a rival whose turn it was goes on to throw. "Try from here" offers the whole game in the same way, even a finished one.
- An offer ends only when it's used, or when a throw is made, even one that's then undone. Until then it outlasts a reload, and nothing replaces it: not Undo, another "Try from here", Start over, or a new tree or rival.
- Each tab reloads to its own game and its own offer, even if it has no throw yet. A newly opened tab carries on from the game that changed last in any tab, together with the offer that stood beside it, however that came about. From then on both are its own. A browser's "Duplicate tab" counts as a reload, so the copy starts with its original's game and offer. Stars are shared by all tabs.
- The browser's Back and Forward buttons show the tab's game and offer as they now stand, just as a reload does, and change nothing.

## The rules

- A shoe lands on whichever fork it's thrown at. The highest forks are out of reach.
- A branch's load is the weight of all the shoes on its own fork and beyond it.
- A branch whose load is over its limit dips, and spills all of those shoes. Each falls straight down, to the next fork that isn't dipping or to the ground.
- The highest overloaded branch dips first, whichever limb it's on, so spills go from the tips inward. The loads are then weighed again.
- A shoe on the ground is its owner's to throw. The first child with a matching pair there wins.

[The brief](SPEC.md) left these open:

- If one spill completes both pairs, the thrower loses. Otherwise a child who was losing could usually force a tie by bringing everything down.
- A child has to throw if they can, even half of a pair. One who has nothing to throw misses their turn.
- It's a draw if nobody can throw, or at dusk, after ten rounds.

## Limits

- A browser that's killed can lose about its last minute of throws and stars.
- A rival waits for as long as the request for the worker's script is stalled.

## What's proved

`stet prove` proves these for every tree and every game.

**The tree**
- Each branch's load is exactly the weight of the shoes beyond it (`Tree.loads`).
- The branch that dips is always the highest overloaded one in the whole tree, so nothing further out on it is overloaded. It spills every shoe that it carries and no other, each to the nearest fork that's in its way (`cascade`, `Tree.landing`).
- In a cascade, shoes only fall, and none is lost or changes its owner or kind. Every cascade ends, and between throws no branch is overloaded.

**The game**
- A throw is allowed exactly when the game is on, the shoe is the thrower's own and on the ground, and the fork is within reach (`Game.allows`). A game that's on always has such a throw.
- A thrown shoe lands where it was aimed. No throw lifts the other child's shoe, or one that was in the tree. The turn then passes, unless the other child has nothing to throw (`Game.after`).
- The game is won by the child whose pair a spill completes first, with a tie going against the thrower. It never goes on, or ends in a draw, with a pair on the ground (`Game`, `first_with_pair`).
- A forecast has just the branches that will dip, in order and with their loads, and just the shoes that will reach the ground (`Forecast.of`).

**The rivals and hints** (`advise`, `each_looks_far_enough`)
- As far ahead as it looks, the search says that a win is sure exactly when it is (`Search.wins_by`).
- While a game is on, each rival and a hint choose a throw that's allowed. It never hands the game to the other child unless every throw would, and it never passes up a throw that wins.
- Each looks at least as far as the table under Playing says, and counts throws as it says there. Within that, each finds any sure win and takes the soonest, and never walks into a sure loss that another throw would escape or put off.
- When a hint promises a win, it's there against any defense. "Safe for now" means that its throw can't be forced to lose within the hint's sight, and "bleak" that every throw can.

**The marks** (`judge`)
- A throw gets the mark that the table under Looking back gives it, with the right N, looking four throws ahead for a win and three of the other child's for a loss.
- It's a slip exactly when it lets go of a sure win in sight, or, with none to be had, walks into a loss that another throw would have kept out of sight.
- Every slip, and no other throw, has a better throw. That's the one that a hint gives, it's allowed, and it's never itself a slip.

**The orchard and saved games**
- Neither child can force a win on a wild tree in the first two rounds. That's checked as each one is picked or opened by a link, and the proof is that the check is right (`wild_deal`, `wild_deal_at`).
- On a wild tree that the orchard picks, the second child has no sure win within three throws, and the first hint isn't bleak. That's checked as each one is picked, too (`wild_deal`).
- A saved game is replayed by the rules from its deal, as far as its first throw that isn't allowed. Undo goes back to just before a person's latest throw (`Bout`).
- A new game offers the old one back if it had a throw and was unfinished, but not if it was over. "Try from here" keeps the tree, the rival and just the earlier throws, and offers the whole game, over or not. Neither replaces an offer that's already standing, and nor does Undo (`Seat`).
- "Back to last game" gives exactly the game on offer, and never costs a throw. Using the offer ends it, and so does a throw (`Seat`).
- Beating a rival at a puzzle earns stars, nothing else does, and no win takes any away. A puzzle has the stars of the best rival beaten there (`Trophies`).

**Links**
- Every puzzle and wild tree has a name, such as `6` or `apple-359803`, that leads back to exactly that tree (`leads_back`). Putting the name in an address and reading it out again is only tested.
- No other spelling leads anywhere. A made-up name can only lead to a puzzle or a wild tree, though it may be one that the orchard never picks (`site_named`).
- The code that copies a link never touches the saved games, offers or stars (`copy_link`). That the rest of the page leaves them alone meanwhile is only tested.

**Where the proofs stop**
- Apart from the one about copying, they're about the rules and not the page. That the page shows the right game, and that games, offers and stars are saved and come back, is only tested.
- An allowed throw is proved to play out without a panic, unless a tree is deep enough to overflow the stack. Dealing a tree, choosing a throw and marking one are only proved right if they give an answer, so a panic there isn't ruled out.
- Choosing a throw always ends, but it isn't proved that a wild tree is ever found, or how long anything takes.
- The proofs take the shoes' weights, a child's reach and the ten rounds from the code.

## What's checked as it runs

A deal panics if its tree is out of order, or if it wouldn't start a game. Tests try that on generated deals.

## What's only tested

- The weights, the reach and the ten rounds. Whole games are compared with a plain model that has its own copy of each, on dealt trees and on random tangles of branches (rules/model.tests).
- That each deal starts as it should.
- That each puzzle can be won in the number of throws that it states and no fewer, and that a hint finds that win.
- That wild trees differ. There are roughly 300,000 to pick, and nothing remembers the earlier ones, so a repeat is only unlikely.
- That all five kinds come up, and that finding one holds up the page for less than a second, on a desktop (slow/wild_trees.mjs, which is run by hand).
- That Pip and Mo look no further than the table says, and how a rival chooses when nothing is sure. Wren beats Mo and Mo beats Pip over a set of games.
- All that the page draws and says, and that it passes the right game and the right foresight to the rules: the tags, the words of forecasts and hints, the animation, the pointer, touch and keys, that a throw is the one that was forecast, the Undo button and whose throws count as a person's.
- A stylus, mixed with a finger and a mouse in drawn order (test/stylus.mjs). It's Chromium's emulated one, and a real one hasn't been tried.
- Looking back: that it changes no game, offer or star, that each mark and better throw is shown with its own throw and in the right words, and that "Try from here" cuts at the throw that's shown. Marks are also compared with a plain judge's, on random tangles (rules/marks.tests).
- Links: how a name is spelled, that the link is the page's address with the tree that's showing, what opening one does to the rival, the game and the offer, when the words come and go, and that copying leaves you where you were. The test's browser refuses to copy through a port, so a real refusal, and selecting the link, have only been tried by hand.
- Saving, and awarding stars. Games are reloaded at drawn moments, and three tabs take drawn steps, and open links, against a plain model of each one's game and offer. That "Duplicate tab" copies them is the browser's doing, and hasn't been tried.
- Back and Forward, with drawn steps among pages that Chromium has kept as they were left (test/history.mjs).
- What's in view and readable at 1280 by 800, 360 by 640 and 390 by 664: the warning, the trees' names, a forecast's notes and ghosts, the controls for looking back, "Copy link" and its words, and on the desktop the listed throw that's shown. That's measured in whatever font the test's browser has.
- That the forks, the shoes and the warning are in view in other windows: the smallest, those on either side of each change of layout, some drawn sizes, and 360 by 640 with larger text (layout.tests, test/in_view.mjs).
- That rivals, hints and marks work with no worker. The test takes it away through a port, so how a real browser reports that it has none has only been tried by hand.

A game is tested with the sound on, but no test hears it.

## The code

| In site/src | What it has |
|-|-|
| rules/ | The game, the search, the rivals, the marks, the trees, their names in links and what a tab keeps, with no vars or views |
| picture/ | The SVG drawings, where everything goes, and the animation of a throw |
| play.stet | The game in progress, and all that can be done to it |
| looking.stet | Which throw is being looked back at, and the marks that have arrived |
| scrolling.stet | Keeping that throw in view in the list |
| pointers.stet | Whether a stylus or the mouse was used last |
| address.stet, copying.stet | The link in the page's address, and the port that copies one |
| thinking.stet | The port that runs a search in a worker |
| words.stet | The sentences about a game |
| the rest | The scene, the controls, the dialogs, the keys and the sounds |

The scripts in test/ drive the built site in Chromium, for what a page test's browser doesn't have. `stet test --scripts` runs them.

A saved game is only a deal and a list of throws, and a link only names a deal. So a change to how deals are made changes the puzzles and where old links lead, and a change to the rules can stop an old link's deal from being a wild tree. Tests pin the puzzles and a few links.

The page uses Stet's look, icons, dialogs, tooltips and shortcuts. It leaves out extra/undo, since the list of throws is already the history, and has to outlast a reload. "Back to last game" is a plain button and not a toast, since it lasts until a throw and a toast could cover the shoes on a phone. The words about a link aren't toasts either, since on a phone one would cover something, and the page couldn't take it back at a throw or a new tree. A link to copy by hand isn't in a dialog or a floating panel, which would cover the game. The throws to look back at stay a list of buttons, without widgets/list_keys, since the arrows step from anywhere on the page and so are shortcuts. The fields are always in daylight colors, so there's no dark mode.
