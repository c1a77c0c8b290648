// The tree that the page's address asks for, and the address of any tree.
import browser
import router
import ./rules/bout { Site }
import ./rules/link

live name = router.query("tree")
pub live site = if @name is some(name) { link.site_named(name) } else { none }
pub live leads_nowhere = @name is not none and @site is none

pub fn link_to(tree: Site) -> Text {
  "{window.location.origin}{window.location.pathname}?tree={link.name_of(tree)}"
}

// Takes a link out of the address, so that a reload doesn't follow it again.
pub fn forget_link() {
  if @name is none { return }

  // A path that begins with two slashes would be read as another site.
  router.replace(Href.on_this_site(router.url.cut('?').0) else "/")
}
