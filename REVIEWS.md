# Reviews

## 2027-01-09, at 6f3153f

One bug was found. Everything was tried on the built page in Chromium, with mouse, touch and key events.

### Bug: after a link, the browser's Back button shows an old game, and playing on loses throws

**Input.** In one tab of a browser that has never played:

1. On Windfall, choose "vs a friend". Red throws the flip-flop at A.
2. Open `?tree=6` in the same tab, and press "Back to last game".
3. Blue throws the flip-flop at B, and then Red and Blue each throw the clog at A. The game has four throws.
4. Press the browser's Back button.
5. Throw the skate at D, and reload.

**The right answer.** Step 4 shows the tab's game, with four throws, and step 5 leaves it with five. README.md says that a throw counts as it leaves the hand, that each tab reloads to its own game, and that an unfinished game that's replaced is offered back. The page does just that if Chromium is started with `--disable-features=BackForwardCache`.

**What it did.** Step 4 shows Windfall with one throw, at "Blue's throw", with no offer and no warning. After step 5 the saved game has two throws, and the three from step 3 are gone, with no offer. Forward still shows the four throws, but a reload there gives the two.

**A shorter way, with no throw after Back.** Do step 1, open `?tree=6`, throw the clog at A, and press Back. Windfall is showing, with its one throw. Reload, and it's Bumper Crop with no offer, so the game that was on the screen is lost.

Both happen under `stet run` and from a plain file server, with Chromium's usual settings. No star was lost.

### For the owner to decide

- **Should a link cost yesterday's game?** Leave a game unfinished and close its tab. Open a friend's link in a new tab, look, and close that too. The next visit opens the link's tree with no offer, and the unfinished game is gone, though no throw was made. That follows README.md, since an offer belongs to one tab, but links usually open in a new one.
- **Should a small phone on its side show the warning?** At 640 by 360 and 667 by 375, the shoes to throw and "Careful! This throw gives Red the win." are below the screen while the forks are in view, so a second tap can lose the game unwarned. On Windfall between friends, Red throws the skate at G, and Blue aims the skate at F. README.md promises only 360 by 640, where it's in view, as it is at 740 by 360.
- **Should the list fit a small laptop?** In a window of 1366 by 657, the list has room for three lines, and 17 of the 20 throws in the ticket's case 8 aren't wholly in view. README.md allows for a short window, and the story and the mark are still shown above the list.

### What else was tried, and held

- **The proved rules.** 70 whole games, on all nine puzzles and 61 wild trees, were compared with a model written for this review. The loads, the order of dips and the marks agreed at all 850 throws, and so did the winners. The slowest game took 10 s to mark. Following the hints beat Wren at every puzzle in the stated number of throws.
- **Links.** 36 addresses, with bad escapes, repeated and huge numbers, fragments and `index.html`. The clipboard was read back after a copy, on plain HTTP too, and a real refusal showed the link.
- **Saving.** Stars across Back, storage that's full or blocked, and no worker.
- **Doing it twice.** Enter and Space held on the buttons, and double clicks and taps, such as on a tree in the orchard that's over a fork. About 1,500 random steps with reloads and links gave no panic.
- **Looking back.** Case 8 holds at 1280 by 800, 1024 by 768, 1536 by 730 and 1920 by 950.

README.md's rare ending, where a hint promises a win in two that takes one, didn't come up in about 79,000 random games, so it wasn't seen on the page. Other browsers and "Duplicate tab" weren't tried.

## 2027-01-09, at 337e139

A second review of the same code, which looked where the first didn't. It found one new bug, and a second way into the one above. Everything was tried on the released site in Chromium, from a plain file server.

### Bug: the Back button loses throws with no link, too

This is the bug above, which is still there. README.md says that it happens after a link, but any second visit in the same tab will do.

**Input.** On Windfall between friends, Red throws the flip-flop at A. In the same tab, go to another page, and then open the game's plain address again, as from a bookmark. Blue throws the flip-flop at B, and Red and Blue each throw the clog at A. Go back two pages, throw the skate at D, and reload.

**The right answer.** Going back shows the tab's four throws, and the game ends up with five, for the reasons above.

**What it did.** Going back shows one throw. The game ends up with two, and no offer.

### Bug: on a touch screen, a stylus throws at its first tap

**Input.** On a touch screen at 390 by 664 or 820 by 1106, on Windfall between friends, Red has thrown the skate at G. Blue picks the skate, and taps F once with a stylus that can't hover.

**The right answer.** The tap only aims, and shows "Careful! This throw gives Red the win.", as a finger's does. README.md says "On a touch screen the first tap aims and the second throws", and such a stylus has no other way to see a forecast before it throws.

**What it did.** That one tap throws, and it's "Red wins!". The warning shows only while the tip is down, which was six frames. The stylus was Chromium's own emulation, a press and a release whose `pointerType` is `pen` with no move before them. A real one wasn't to be had.

### For the owner to decide

- **Should half a laptop's screen show the warning?** In a window of 720 by 790, 768 by 730, 853 by 790 or 960 by 860, the forks and shoes are in view, but "Careful!" and the story are wholly below the window. So in the position above, pointing at F and clicking loses the game unwarned. It's the same on a touch screen at 717 by 750, and at 360 by 640 if the browser's text size is 20 and not 16. At a tablet's 768 by 954 the sentence is cut off. README.md promises none of those sizes.
- **Should a wild tree be lost before the first throw?** On 60 of 200 from "A wild tree", the first hint was already bleak, so Wren wins whatever you throw. At `?tree=oak-383506`, following the hints loses to Wren in three rounds, and the first throw is marked "No way out". README.md promises only that nobody can force a win in two rounds, and the orchard says "with no promises".
- **Should a rival wait on a connection that has stalled?** If the page has loaded but the request for the worker's script gets no answer, "Pip is sizing up the tree…" is still there after a minute, with no word of why. Pip throws once the request fails. If it fails at once, as when the server is gone, rivals and hints work.
- **Should a star outlast a crash?** Beat Pip on Windfall, and kill the browser 8 s later. It reopens with one throw of the three, and no star. After 70 s all is kept. README.md speaks only of reloads, and `stet doc PAGES.saving` warns of this.

### What else was tried, and held

- **The words of a forecast.** 67 whole games, on all nine puzzles and 33 wild trees, were compared with a model written for this review. About 10,700 forecasts had the right story, warning and notes over the tags. The purple rings, rounds and listed throws agreed too, and so did the verdicts, of which all five kinds came up.
- **Keys and the focus.** Escape and Done on a finished game, "Try from here" and then a win by the keys, U after a win, U with Ctrl, Alt or Meta, and a hint followed by How to play.
- **Fingers.** A third tap, a long press, a drag from the aimed fork, a tap on the rival's turn, and turning the phone. None made a throw that wasn't meant.
- **A copied tab.** One opened by `window.open`, which copies a tab's storage as "Duplicate tab" does, had the game and the offer. Using the offer there left the original's alone.
- **Time.** On 384 wild oaks and maples, the first hint took under a second, and finding a wild tree held up the page for 0.2 s at most.
- **Looks.** Dark mode and forced colors are readable.

Other browsers, real devices and a screen reader weren't tried.
