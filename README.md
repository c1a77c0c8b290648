# Both Shoes Up the Tree

This is a game for a web page. Two children have their shoes stuck in a tree, and a few odd ones to throw. You lodge a shoe in a fork to overload a branch, and try to shake a matching pair of your own loose while your rival's stays stuck.

## Running it

    stet run --watch    # serves it at http://127.0.0.1:8080
    stet release        # writes the site to site/dist

It's written in Stet, whose pages are experimental. `stet run` and the tests need Node 22.15 or later.

## How to play

You are Red, and you throw first. You can play a friend on the same screen, or one of three rivals: Pip, Mo and Wren. The orchard has nine puzzles, each of which hides a sure win in two to four throws, and any number of wild trees.

- The children take turns to throw one of their own shoes from the ground. It lands on whichever fork it's thrown at, though the highest forks are out of reach.
- A branch's load is the weight of all the shoes on its own fork and beyond it. A tag such as 4/5 gives its load and its limit.
- A branch whose load is over its limit dips, and spills all of those shoes. Each falls straight down, to the next fork that isn't dipping or to the ground, where it's its owner's to throw.
- The highest overloaded branch dips first, whichever limb it's on, and then the loads are weighed again. So spills go from the tips inward.
- The first child with a matching pair on the ground wins.

[The brief](SPEC.md) left three things open, and they're settled like this:

- If one spill completes both pairs, the thrower loses. Otherwise a child who was losing could usually force a tie by bringing everything down.
- A child has to throw if they can, even half of a pair. One who has nothing to throw misses their turn.
- It's a draw if nobody can throw, or at dusk, after ten rounds.

To throw, pick a shoe, point at a fork to see what would fall and who would get what back, and click. On a touch screen, tap the fork once to aim and again to throw. Hint suggests a throw, Undo takes yours back, and "Look back" goes over the game and marks each throw.

### An example game

A first visit opens on the tree called Windfall. Choose "vs a friend", and throw for both children. Red's sneakers are stuck on G and F.

1. Red throws the clog at G. It weighs 2, which takes G's load from 4 to 6, over its limit of 5. The page says "Red’s clog lands on G. Branch G dips, then B. Red gets back a clog and a sneaker."
2. Blue throws the flip-flop at D. The page says "Blue’s flip-flop lands on D. Nothing dips."
3. Red aims the skate at F, and the page says "That’s a pair. This throw wins!" Red throws it. Branch F dips, then A, and the second sneaker comes down, so it's "Red wins!"

## What's proved

`stet prove` proves these for every tree and every game. They refer to the tables under [The page's rules](#the-pages-rules).

**The tree**
- Each branch's load is exactly the weight of the shoes beyond it (`Tree.loads`).
- The branch that dips is always the highest overloaded one in the whole tree. It spills every shoe that it carries and no other, each to the nearest fork that's in its way (`cascade`, `Tree.landing`).
- In a cascade, shoes only fall, and none is lost or changes its owner or kind. Every cascade ends, and between throws no branch is overloaded.

**The game**
- A throw is allowed exactly when the game is on, the shoe is the thrower's own and on the ground, and the fork is within reach (`Game.allows`). A game that's on always has such a throw.
- A thrown shoe lands where it was aimed. No throw lifts the other child's shoe, or one that was in the tree. The turn then passes, unless the other child has nothing to throw (`Game.after`).
- The game is won by the child whose pair a spill completes first, with a tie going against the thrower. It never goes on, or ends in a draw, with a pair on the ground (`Game`, `first_with_pair`).
- A forecast has just the branches that will dip, in order and with their loads, and just the shoes that will reach the ground (`Forecast.of`).

**The rivals and hints** (`advise`, `each_looks_far_enough`)
- As far ahead as it looks, the search says that a win is sure exactly when it is (`Search.wins_by`).
- While a game is on, each rival and a hint choose a throw that's allowed. It never hands the game to the other child unless every throw would, and it never passes up a throw that wins.
- Each looks at least as far as the table of rivals says. Within that, each finds any sure win and takes the soonest, and never walks into a sure loss that another throw would escape or put off.
- When a hint promises a win, it's there against any defense. "Safe for now" means that its throw can't be forced to lose within the hint's sight, and "bleak" that every throw can.

**The marks** (`judge`)
- A throw gets the mark that the table of marks gives it, with the right N.
- It's a slip exactly when it lets go of a sure win in sight, or, with none to be had, walks into a loss that another throw would have kept out of sight.
- Every slip, and no other throw, has a better throw. That's the one that a hint gives, it's allowed, and it's never itself a slip.

**Wild trees and links**
- Neither child can force a win on a wild tree in the first two rounds. On one that the orchard picks, the second child has no sure win within three throws, and the first hint isn't bleak. Each tree is checked as it's picked or opened by a link, and the proof is that the check is right (`wild_deal`, `wild_deal_at`).
- Every puzzle and wild tree has a name that leads back to exactly that tree, and no other spelling leads anywhere (`leads_back`, `site_named`).
- The code that copies a link never touches the saved games, offers or stars (`copy_link`).

**Saved games, offers and stars**
- A saved game is replayed by the rules from its deal, as far as its first throw that isn't allowed. Undo goes back to just before a person's latest throw (`Bout`).
- A new game offers the old one back if it had a throw and was unfinished, but not if it was over. "Try from here" keeps the tree, the rival and just the earlier throws, and offers the whole game. Neither replaces an offer that's standing, and nor does Undo (`Seat`).
- "Back to last game" gives exactly the game on offer, and never costs a throw. Using the offer ends it, and so does a throw (`Seat`).
- Beating a rival at a puzzle earns stars, nothing else does, and no win takes any away. A puzzle has the stars of the best rival beaten there (`Trophies`).

**Where the proofs stop**
- Apart from the one about copying, they're about the rules and not the page.
- An allowed throw is proved to play out without a panic, unless a tree is deep enough to overflow the stack. Dealing a tree, choosing a throw and marking one are only proved right if they give an answer. A deal checks itself as it runs, and panics if its tree is out of order or wouldn't start a game.
- Choosing a throw always ends, but it isn't proved that a wild tree is ever found, or how long anything takes.
- The proofs take the shoes' weights, a child's reach and the ten rounds from the code.

## What's only tested

`stet test --scripts` runs the tests, along with the scripts in test/, which drive the built site in Chromium.

- **The weights, the reach and the ten rounds.** Whole games are compared with a plain model that has its own copy of each, on dealt trees and on random tangles of branches. Marks are compared with a plain judge's too.
- **The trees.** Generated deals start as they should. Each puzzle can be won in the throws that it states and no fewer, and a hint finds that win. Wild trees differ, and all five kinds come up. Finding one holds up the page for less than a second on a desktop, which slow/wild_trees.mjs checks when it's run by hand.
- **The rivals.** Pip and Mo look no further than the table says. How a rival chooses when nothing is sure is tried on a few positions. Wren beats Mo, and Mo beats Pip, over a set of games. Rivals, hints and marks work with no worker.
- **All that the page draws, says and does,** including the example game, and that it passes the right game and the right foresight to the rules. That covers forecasts, hints, the animation, Undo, looking back and links, from putting a name in an address to what opening one does. The mouse, the keys, a finger and a stylus are mixed in drawn orders.
- **Saving, and awarding stars.** Games are reloaded at drawn moments. Three tabs take drawn steps against a plain model of each one's game and offer, and Back and Forward go among pages that Chromium has kept.
- **What's in view and readable.** The trees' names, a forecast's notes and ghosts, and the controls for looking back and for links are measured at 1280 by 800 and on phones of 360 by 640 and 390 by 664. The forks, the shoes and the warning are also measured in the smallest windows, on either side of changes of layout, at drawn sizes and with larger text. That's all in whatever font the test's browser has.

The tests fake a browser that has no worker or refuses to copy, so the real thing, and selecting a link to copy, have only been tried by hand. No test hears the sound. Nobody has tried a browser other than Chromium, a real stylus or "Duplicate tab".

## The page's rules

### Aiming

A throw is always the one that was forecast, so a press on any other fork only aims there. In a forecast, a note over a tag gives the load that its branch would end up with, or the load that would make it dip.

A stylus works just like a finger, even one that can hover, so its hovering aims at nothing. With a keyboard, Tab aims and Enter throws. S picks the next shoe, H gives a hint and U undoes, even while the list of rivals has the focus. A key that's held down acts once.

### Rivals, hints and stars

| Who | Sees a sure win within this many of their own throws | Sees a sure loss within this many of the other child's | Stars for beating them |
|-|-|-|-|
| Pip | 1 | 0, so only a throw that hands over the game at once | 1 |
| Mo | 2 | 1 | 2 |
| Wren | 3 | 3 | 3 |
| A hint | 4 | 3 | |

Any win over a rival at a puzzle earns those stars, even with hints, by a link or after "Try from here". All tabs share them, and Undo never removes them.

In looking ahead, a missed turn counts as a throw, and an ending is in sight only if the game is over by the last throw that's counted. Very rarely, a child is left with nothing but throws that hand over the game. That ending comes a turn after the winner's last throw, so it counts as one throw more: Pip doesn't see it coming, and a hint may promise a win in two throws that takes only one. "Soonest" and "longest" are counted in the same way, so two endings that are a single turn apart may count as equal. That's meant.

### Wild trees

Neither child can force a win on a wild tree in the first two rounds. "A wild tree" and "Find a wild tree" also never pick one whose first hint is bleak, whoever the rival is, though a link or a saved game still opens such a tree.

### Games and offers

- A throw, a person's or a rival's, counts as it leaves the hand, along with any stars that it wins. So a reload or a new tree during its cascade loses neither. Undo takes back a throw that's in the air.
- A new tree, a new rival or Start over replaces the game without asking. If that game was unfinished and had a throw, it's *offered* back. "Try from here" offers the whole game too, even a finished one.
- "Back to last game" restores the offered game's tree, rival and throws, and a rival whose turn it was goes on to throw. An offer ends only when it's used, or when a throw is made, even one that's then undone. Until then, nothing replaces it.
- Each tab has its own game and its own offer, even if it has no throw yet. A reload, the browser's Back and Forward, and "Duplicate tab" all show those as they now stand, and change nothing.
- A newly opened tab carries on from the game that changed last in any tab, with the offer that stood beside it, however that came about. From then on both are its own.
- Looking back and copying a link change no game, offer or star.

### Links

"Copy link" works at any moment. It puts the tree's link on the clipboard, and says "Link copied" for a few seconds. If the browser refuses, the link is shown to copy by hand, until it's closed or the tree changes.

A link is the page's address, followed by `?tree=` and a puzzle's number, as in `?tree=6`, or a wild tree's kind and number, as in `?tree=apple-359803`. It opens the same tree for everyone, with the same shoes and limits, and carries no throws, rival or stars. Anything else in the address is ignored, and isn't copied.

- Opening a link is choosing its tree in the orchard, so the rival stays the same, and a game that's already on that tree carries on. The link then leaves the address bar, so a reload doesn't follow it again.
- A tree has to be spelled as "Copy link" spells it, so `06` and `Apple-359803` name none. Nor does a kind and number on which either child could force a win in the first two rounds.
- If a link names no tree, the page opens as it would have without it, and says "That link doesn't lead to a tree." That outlasts a reload and a rival's throw, and goes when a person throws or chooses a tree.

### Looking back

"Look back" works once a game has a throw, while no cascade is showing and the game is over or awaits a person. It opens at the first throw, and shows the tree and the shoes as they were just before it, with its forecast, its story and its mark. Previous and Next step through both children's throws, and stop at the ends. So do the left and right arrow keys, unless the list of rivals has the focus. Choosing a throw in the list goes to it.

Meanwhile no throw can be made, and Hint, Undo, S, H and U do nothing. A hint that was still being searched for is dropped. Done or Escape returns to the game. A reload, the browser's Back or Forward, a new tree, a new rival, Start over or "Back to last game" ends the looking too. So does "Try from here", which works at a person's throw, and cuts the game back to just before it, with the same tree and rival.

Every throw, a rival's too, gets the first of these marks that fits. A mark sees no further than a hint, and counts throws in the same way, so a throw that's "Safe for now" may still lose in the end.

| Mark | When |
|-|-|
| Wins | It wins at once. |
| Sure win in N | It makes sure of a win in sight. N is the fewest throws, counting this one, even if another throw was quicker. |
| Missed a win in N | A hint would have promised a win in N. It adds ", and walked into a loss" if the other child can now force a win in sight. |
| No way out | A hint would have been bleak. |
| Walked into a loss | The other child can now force a win in sight. |
| Draws | It ends the game. |
| Safe for now | Any other throw. |

A missed win and "Walked into a loss" are *slips*. The list shows marks only while you look back, and gives each slip a warning sign. At a slip, "Show better throw" swaps the forecast and the story for those of the throw that a hint would give there, until it's pressed again or you go to another throw.

Marks arrive one by one, earliest first, and until then a throw says "Thinking…". Stepping doesn't wait for them. With no worker, each one holds up the page while it's worked out, as a hint does, so none is begun while you're stepping.

### What's in view

- In any window that's at least 360 by 640, or at least 640 by 360, the tree shrinks so that every fork, the shoes to throw and the whole sentence that says a throw wins, loses or draws are in view together. That also goes for 360 by 640 with the browser's text size at 20. Aiming moves no fork.
- While you look back on a phone as small as 360 by 640, every fork, the mark, Previous and Next are in view together, and stepping doesn't move those buttons.
- On a desktop the list scrolls to keep the throw that's looked at in view, and moves nothing else. A mark's arrival doesn't pull the list back if you've scrolled away from that throw. In a window too short for the list, you scroll down to it yourself.
- On a phone, "Copy link" is beside the page's title, and the words about a link are in the sky, so they move nothing and hide no fork. The tree shrinks to make room for a link that has to be copied by hand.
- The fields are always in daylight colors, so there's no dark mode.

## Limits

- A browser that's killed can lose about its last minute of throws and stars.
- A rival waits for as long as the request for the worker's script is stalled.
- The first hint on a wild tree sees three of the second child's throws, so a win that takes them four or more isn't ruled out.
- There are roughly 300,000 wild trees to pick, and nothing remembers the earlier ones, so a repeat is only unlikely.

## The code

| In site/src | What it has |
|-|-|
| rules/ | The game, the search, the rivals, the marks, the trees, their names in links and what a tab keeps, with no vars or views |
| picture/ | The SVG drawings, where everything goes, and the motions of a throw |
| play.stet | The game in progress, and each way in which it can change |
| saving.stet, arriving.stet | What the browser keeps, and the game that opening the page, a link, Back or Forward brings up |
| aiming.stet, pressing.stet | The shoe and the fork that are aimed, and what each pointer and key does at a fork |
| hinting.stet, replying.stet, thinking.stet | A hint, a rival's turn, and searching with or without a worker |
| animation.stet | Showing the throw that's in the air |
| looking.stet, scrolling.stet | The throw that's looked back at, its marks, and keeping it in view in the list |
| address.stet, copying.stet | The link in the page's address, and copying one |
| words.stet | The sentences about a game |
| the rest | The scene, the controls, the dialogs, the shortcuts and the sounds |

site/layouts.css names the layouts, and has every rule that depends on the window's size. Tests are filed by subject beside the code, and helpers.tests has the steps that the page tests share.

A saved game is only a deal and a list of throws, and a link only names a deal. So a change to how deals are made changes the puzzles and where old links lead, and a change to the rules can stop an old link's deal from being a wild tree. Tests pin the puzzles and a few links.

The page uses Stet's look, icons, dialogs, tooltips and shortcuts, and leaves out these parts:

- It has no extra/undo, since the list of throws is already the history, and has to outlast a reload.
- "Back to last game" and the words about a link aren't toasts. On a phone a toast would cover something, and these have to stay until a throw or a new tree.
- A link to copy by hand isn't in a dialog or a floating panel, which would cover the game.
- The throws to look back at don't use widgets/list_keys, since the arrows step from anywhere on the page, and so are shortcuts.
