# Reviews

## 2027-01-09, at 6f3153f

One bug was found. Everything was tried on the built page in Chromium, with mouse, touch and key events.

### Bug: after a link, the browser's Back button shows an old game, and playing on loses throws

**Input.** In one tab of a browser that has never played:

1. On Windfall, choose "vs a friend". Red throws the flip-flop at A.
2. Open `?tree=6` in the same tab, and press "Back to last game".
3. Blue throws the flip-flop at B, and then Red and Blue each throw the clog at A. The game has four throws.
4. Press the browser's Back button.
5. Throw the skate at D, and reload.

**The right answer.** Step 4 shows the tab's game, with four throws, and step 5 leaves it with five. README.md says that a throw counts as it leaves the hand, that each tab reloads to its own game, and that an unfinished game that's replaced is offered back. The page does just that if Chromium is started with `--disable-features=BackForwardCache`.

**What it did.** Step 4 shows Windfall with one throw, at "Blue's throw", with no offer and no warning. After step 5 the saved game has two throws, and the three from step 3 are gone, with no offer. Forward still shows the four throws, but a reload there gives the two.

**A shorter way, with no throw after Back.** Do step 1, open `?tree=6`, throw the clog at A, and press Back. Windfall is showing, with its one throw. Reload, and it's Bumper Crop with no offer, so the game that was on the screen is lost.

Both happen under `stet run` and from a plain file server, with Chromium's usual settings. No star was lost.

### For the owner to decide

- **Should a link cost yesterday's game?** Leave a game unfinished and close its tab. Open a friend's link in a new tab, look, and close that too. The next visit opens the link's tree with no offer, and the unfinished game is gone, though no throw was made. That follows README.md, since an offer belongs to one tab, but links usually open in a new one.
- **Should a small phone on its side show the warning?** At 640 by 360 and 667 by 375, the shoes to throw and "Careful! This throw gives Red the win." are below the screen while the forks are in view, so a second tap can lose the game unwarned. On Windfall between friends, Red throws the skate at G, and Blue aims the skate at F. README.md promises only 360 by 640, where it's in view, as it is at 740 by 360.
- **Should the list fit a small laptop?** In a window of 1366 by 657, the list has room for three lines, and 17 of the 20 throws in the ticket's case 8 aren't wholly in view. README.md allows for a short window, and the story and the mark are still shown above the list.

### What else was tried, and held

- **The proved rules.** 70 whole games, on all nine puzzles and 61 wild trees, were compared with a model written for this review. The loads, the order of dips and the marks agreed at all 850 throws, and so did the winners. The slowest game took 10 s to mark. Following the hints beat Wren at every puzzle in the stated number of throws.
- **Links.** 36 addresses, with bad escapes, repeated and huge numbers, fragments and `index.html`. The clipboard was read back after a copy, on plain HTTP too, and a real refusal showed the link.
- **Saving.** Stars across Back, storage that's full or blocked, and no worker.
- **Doing it twice.** Enter and Space held on the buttons, and double clicks and taps, such as on a tree in the orchard that's over a fork. About 1,500 random steps with reloads and links gave no panic.
- **Looking back.** Case 8 holds at 1280 by 800, 1024 by 768, 1536 by 730 and 1920 by 950.

README.md's rare ending, where a hint promises a win in two that takes one, didn't come up in about 79,000 random games, so it wasn't seen on the page. Other browsers and "Duplicate tab" weren't tried.
