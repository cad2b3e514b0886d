import ./design { Design }
import ./plate { Plate }
import ./scene { Scene }
import ./tower { Tower }

live design = Design { seed: "heron", height: 3, paradoxes: 3 }
live scene = Scene.of(Tower.grow(@design))

view Page() {
  <main><Plate design={@design} scene={@scene}/></main>
}
