import ./design { Design }
import ./growth { grow_storeys }
import ./plate { Plate }
import ./scene { Scene }

live scene = Scene.of(grow_storeys(Design { seed: "heron", height: 3, paradoxes: 3 }))

view Page() {
  <main><Plate scene={@scene}/></main>
}
