// The buttons for taking a tower away.
import browser
import icons { Icon }
import router
import widgets/toasts
import ./annotations { Pointers }
import ./design { Design }
import ./keepsake
import ./names
import ./paper
import ./plate { Plate }
import ./scene { Scene }
import ./tower { Tower }
import ./turntable

// What was on show when Save was pressed. `turn` is where it was going to come to rest.
data Snapshot { design: Design, spelling: Text, tower: Tower, pointers: Pointers, turn: F64 }

pub view Sharing(design: Design, spelling: Str, tower: Tower, pointers: Pointers) {
  var saving: Snapshot? = none

  // A file comes from a plate of its own, which nothing that's done afterward can change. That
  // plate has the same ids as the one on show, and is gone again before the browser paints.
  action save(snapshot: Snapshot) {
    queue if running

    @saving = snapshot
    await next_draw()
    @saving = none
    sheets = ["#offprint > #engraving", "#offprint > #overlay"]
      .map(selector => document.query_selector(selector) else panic("a plate has two sheets"))
      .map(sheet => XMLSerializer().serialize_to_string(sheet))
    svg = keepsake.svg_file(sheets, paper.width, paper.height)
    name = keepsake.file_name(snapshot.spelling)
    Files.download(Files.from_bytes(name, "image/svg+xml", svg.bytes))
  }

  <div class="sharing">
    <button on.click={save(Snapshot { design, spelling, tower, pointers, turn: turntable.goal })}>
      <Icon name={icons.download}/>
      "Save as SVG"
    </button>
    <button on.click={await copy_link()}><Icon name={icons.link}/>"Copy link"</button>
  </div>
  if @saving is some(snapshot) {
    <div id="offprint" hidden>
      <Plate
        design={snapshot.design}
        title={names.title(snapshot.spelling)}
        tower={snapshot.tower}
        scene={Scene.of(snapshot.tower)}
        turn={snapshot.turn}
        finish={:engraving}
        pointers={snapshot.pointers}
      />
    </div>
  }
}

// This asks the router, since the address bar lags behind a quick run of changes.
fn copy_link() {
  if await Clipboard.write("{window.origin}{router.url}") {
    toasts.show("Link copied. It grows this very tower.", kind: :success)
  } else {
    toasts.show("This browser wouldn't copy it. The link is in the address bar.", kind: :error)
  }
}
