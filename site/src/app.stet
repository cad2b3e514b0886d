import ./design { Design }
import ./growth { grow_storeys }
import ./plate { Plate }
import ./scene { Scene }

live design = Design { seed: "heron", height: 3, paradoxes: 3 }
live scene = Scene.of(grow_storeys(@design))

view Page() {
  <main><Plate design={@design} scene={@scene}/></main>
}
