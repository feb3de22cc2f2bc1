// Sends the current mix to someone else as a link, and opens one that they've sent.
import browser
import router
import widgets/dialog
import widgets/toasts
import ../rules/link
import ./desk

pub action copy_link() {
  skip if running

  (page_address, _) = router.url.cut('#')
  if await Clipboard.write("{window.origin}{page_address}#{link.write(desk.current)}") {
    toasts.show("Copied a link to this mix.", kind: :success)
  } else {
    toasts.show("This browser wouldn't copy the link.", kind: :error)
  }
}

task open_link {
  run while router.fragment().starts_with(link.prefix)
  restart on router.fragment()

  if link.parse(router.fragment()) is some(shared) {
    detail = "It takes the place of your current mix. Your saved mixes stay as they are."
    if await dialog.confirm("Open the shared mix?", detail: detail, accept: "Open it") {
      desk.open(shared)
    }
  } else {
    toasts.show("The mix in this link can't be read. It may have been cut short.", kind: :error)
  }

  // Otherwise a reload would ask again.
  router.replace("#")
}
