// The buttons for taking a tower away.
import browser
import icons { Icon }
import router
import widgets/toasts
import ./keepsake
import ./plate
import ./turntable

pub view Sharing(seed: Str) {
  <div class="sharing">
    <button on.click={await save(seed)}><Icon name={icons.download}/>"Save as SVG"</button>
    <button on.click={await copy_link()}><Icon name={icons.link}/>"Copy link"</button>
  </div>
}

// The file has just what's on the plate, once that has stopped turning and is fully inked.
fn save(seed: Str) {
  await until not turntable.is_moving
  await next_draw()
  sheets = ["svg#engraving", "svg#overlay"]
    .filter_map(selector => document.query_selector(selector))
    .map(sheet => XMLSerializer().serialize_to_string(sheet))
  svg = keepsake.svg_file(sheets, plate.width, plate.height)
  Files.download(Files.from_bytes(keepsake.file_name(seed), "image/svg+xml", svg.bytes))
}

// This asks the router, since the address bar lags behind a quick run of changes.
fn copy_link() {
  if await Clipboard.write("{window.origin}{router.url}") {
    toasts.show("Link copied. It grows this very tower.", kind: :success)
  } else {
    toasts.show("This browser wouldn't copy it. The link is in the address bar.", kind: :error)
  }
}
