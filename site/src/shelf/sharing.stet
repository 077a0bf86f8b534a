// Sends a wall by a link, and opens one that has been sent.
import browser
import router
import widgets/dialog
import widgets/toasts
import ../workshop
import ./cards
import ./links
import ./shelf { Wall }

// The link is taken off the address first, so that a reload doesn't follow it again.
task follow_link {
  restart on router.fragment()

  fragment = router.fragment()
  if fragment.is_empty() { return }
  router.replace(
    safe_href(window.location.href.cut('#').0) else panic("it's the page's own address")
  )
  if links.read(fragment) is some(sent) {
    if workshop.start(sent.name, sent.drawing) { cards.hide() }
  } else {
    toasts.show("That link isn't a wall that I can open.", kind: :warning)
  }
}

pub view ShareDialog(kept: Wall, on.close) {
  var page_address = window.location.origin + window.location.pathname
  var notice = ""
  live link = "{@page_address}#{links.write(kept)}"

  action copy_link() {
    skip if running

    @notice = if await Clipboard.write(@link) {
      "Copied."
    } else {
      "This browser wouldn’t copy it. Select the link, and copy it yourself."
    }
  }

  <dialog.Dialog aria-label="Share this wall" on.close={on.close()}>
    <form on.submit={copy_link()}>
      <label>
        "Send this link to a friend"
        <input readonly value={@link}/>
        <small>"They’ll get their own copy of {kept.name}, as it is now."</small>
      </label>
      <p role="alert">{@notice}</p>
      <footer>
        <button type="button" on.click={on.close()}>"Done"</button>
        <button class="primary" autofocus>"Copy link"</button>
      </footer>
    </form>
  </dialog.Dialog>
}
