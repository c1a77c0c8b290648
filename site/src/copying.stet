// Copying a link to the tree that's being played.
import ./address
import ./play

// The clipboard is behind a port so that a test can refuse.
pub port Copier {
  write(text: Str) within forever -> copied | refused
}

pub data BrowserCopier {}

pub BrowserCopier is Copier {
  fn write(self, text: Str) -> Copier.write {
    if await Clipboard.write(text) { :copied } else { :refused }
  }
}

pub type Status = unasked | copied | refused(link: Text)

pub var status = Status.unasked

pub action copy_link() {
  restart if running

  // Every change to a game, an offer or a star is saved, so this makes none.
  claim never uses Storage

  @status = :unasked
  link = address.link_to(play.bout.site)
  if await Copier.write(link) is :copied {
    @status = :copied
    await sleep(4s)
    @status = :unasked
  } else {
    @status = :refused(link)
  }
}

pub fn dismiss() {
  copy_link.stop()
  @status = :unasked
}

// What was said of one tree's link would be wrong beside another.
task dismiss_at_new_tree {
  restart on play.bout.site

  dismiss()
}
