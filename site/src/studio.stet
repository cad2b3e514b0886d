// Shows the tower that a design has grown.
import icons { Icon }
import extra/zoomable { Zoom, Zoomable }
import ./annotations { Pointers }
import ./design { Design }
import ./dials { Dial }
import ./ledger { Ledger, Tally }
import ./motion
import ./plate { Plate }
import ./scene { Scene }
import ./side_view { SideView }
import ./structure { false_joints }
import ./tower { Tower }
import ./turntable

pub view Studio(design: Design, title: Str, tower: Tower, edit pointers: Pointers) {
  live walls = (design.seed, design.height, design.paradoxes, design.waterfalls)

  // New ornaments leave the routes as they were, but new walls don't.
  task forget_old_routes {
    restart on @walls

    @pointers.traced_floor = none
    motion.start_over()
  }

  <Print design={design} title={title} tower={tower} pointers={@pointers}/>
  <aside class="notes">
    <TurnControls tower={tower}/>
    <SideView tower={tower}/>
    <Ledger tower={tower} pointers={edit @pointers}/>
  </aside>
  <Tally tower={tower}/>
}

// Dragging turns the tower, except while it's zoomed in, when it moves the paper.
view Print(design: Design, title: Str, tower: Tower, pointers: Pointers) {
  var zoom = Zoom()
  live scene = Scene.of(tower)

  <div
    class="print"
    class.turnable={@zoom.scale == 1.0}
    on.pointermove={if event.pressure > 0.0 and @zoom.scale == 1.0 { turntable.drag(event.dx) }}
    on.pointerup={turntable.let_go()}
    on.pointercancel={turntable.let_go()}
  >
    <Zoomable label="The engraving" zoom={edit @zoom}>
      <div class="sheets" on.pointerdown={if not event.touch { turntable.take_hold() }}>
        <Plate
          design={design}
          title={title}
          tower={tower}
          scene={@scene}
          turn={turntable.turn}
          pointers={pointers}
          finish={if turntable.is_moving { :sketch } else { :engraving }}
        />
      </div>
    </Zoomable>
  </div>
}

// Turning this way swings the highest joint's cut end out into the open, and not over its own
// route.
fn revealing_turn(tower: Tower) -> F64 {
  if false_joints(tower.storeys).last()?.exit.heading is some(:north | :south) {
    -60.0
  } else {
    60.0
  }
}

view TurnControls(tower: Tower) {
  live has_trick = not false_joints(tower.storeys).is_empty()
  live degrees = turntable.turn.round().to_int_clamped()

  <section class="turning" aria-label="Point of view">
    <button class="primary" on.click={turntable.reveal_or_restore(revealing_turn(tower))}>
      <Icon name={icons.rotate_3d}/>
      match (turntable.is_revealing, @has_trick) {
        (false, true) => "Give away the trick"
        (true, true) => "Restore the illusion"
        (false, false) => "Look from another side"
        (true, false) => "Look from the front"
      }
    </button>
    <Dial
      name="Walk round"
      reading={if turntable.turn == 0.0 { "from the front" } else { "{@degrees}°" }}
      least={-180}
      most={180}
      setting={@degrees}
      on.set={turntable.set(F64(value))}
    />
  </section>
}
