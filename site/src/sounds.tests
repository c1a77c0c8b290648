// Turning the sound off and on.
import test_tabs { open_tab }
import ./helpers { reload }

with test_tabs

test "sound stays off after a reload, and a game plays to its end with it on" {
  // This tab has the sound on, as a player's does at first.
  tab = open_tab("/")
  tab.click("Turn sound off")
  reload(tab)
  tab.click("Turn sound on")
  helpers.win_by_hints(tab)
}
