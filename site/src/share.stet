// Copying a link to the game, which is done by hand if the browser refuses.
import browser
import widgets/dialog
import widgets/toasts
import ./link { link_to }
import ./session

// This is a port so that a test can make it refuse.
pub port Copier {
  write(text: Str) within forever -> copied | refused
}

pub data ToClipboard {}

pub ToClipboard is Copier {
  fn write(self, text: Str) -> Copier.write {
    if await Clipboard.write(text) { :copied } else { :refused }
  }
}

pub var uncopied: Text? = none

pub fn copy_link() {
  link = link_to(session.record)
    else return toasts.show("A link would give away the closed book. Open the book first.")

  address = "{window.location.href.cut('#').0}#{link}"
  if await Copier.write(address) is :copied {
    toasts.show("The link is copied.")
  } else {
    @uncopied = address
  }
}

pub fn put_away() { @uncopied = none }

pub view CopyByHand(address: Str) {
  <dialog.Dialog aria-label="A link to this game" on.close={put_away()}>
    <h2>"A link to this game"</h2>
    <label>
      "The browser wouldn’t copy it, so copy this address by hand."
      <textarea readonly autofocus rows="4" value={address} on.mount={element.select()}></textarea>
    </label>
    <footer><button class="primary" on.click={put_away()}>"Close"</button></footer>
  </dialog.Dialog>
}
