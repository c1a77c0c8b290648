// Arriving at the page: by opening it, by a link, or by the browser's Back or Forward.
import browser
import ./address
import ./play
import ./saving

task open_first_game {
  // The game that a tab opens with is its own from then on, even if it's never touched.
  saving.save(saving.seat)
  if address.site is some(site) { play.visit(site) }
}

// Back and Forward can bring a page back just as it was left, though its tab has played on since.
task catch_up_with_tab {
  window.on_pageshow(event => {
    if not event.persisted { return }
    saving.read_again()
    play.switch_to(saving.seat)
  })
}
