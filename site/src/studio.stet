// Grows the tower for a design, and shows it.
import extra/zoomable { Zoomable }
import ./design { Design }
import ./plate { Plate }
import ./scene { Scene }
import ./side_view { SideView }
import ./tower { Tower }

pub view Studio(design: Design) {
  live tower = Tower.grow(design)
  live scene = Scene.of(@tower)

  <div class="print">
    <Zoomable label="The engraving">
      <div class="sheets"><Plate design={design} tower={@tower} scene={@scene}/></div>
    </Zoomable>
  </div>
  <aside class="notes"><SideView tower={@tower}/></aside>
}
