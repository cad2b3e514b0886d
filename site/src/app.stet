import router
import widgets/toasts
import ./annotations { Pointers }
import ./another { another_seed }
import ./design { Design, default_ornament }
import ./dials { Dials }
import ./names
import ./sharing { Sharing }
import ./studio { Studio }
import ./tower { Tower }
import ./turntable

// The design lives in the address, so a link or a reload brings the same tower back. A setting
// that can't be read as its type gets its default. `waterfalls` is an F64 since any number there
// has to go to the nearest that fits, even 1.7 or one that's too large for an Int.
view Home(
  edit seed: Text = "restless pilgrims",
  edit height: Int = 3,
  edit paradoxes: Int = 3,
  edit waterfalls: F64 = 0.0,
  edit ornament: Int = default_ornament,
  edit without: Text = "",
) at "/" {
  // The address only gets the plain form of this.
  var typed_seed = ""
  var pointers = Pointers {}
  live design = Design.nearest(
    @seed,
    @height,
    @paradoxes,
    @waterfalls.round().to_int_clamped(),
    @ornament,
    @without,
  )

  live spelling = @design.spelling(@typed_seed)
  live tower = Tower.grow(@design)

  fn choose(chosen: Design) {
    @seed = chosen.seed
    @height = chosen.height
    @paradoxes = chosen.paradoxes
    @waterfalls = F64(chosen.waterfalls)
    @ornament = chosen.ornament
    @without = chosen.omitted_kinds()
  }

  fn type_seed(typed: Str) {
    @typed_seed = typed
    choose(@design.with_typed_seed(typed))
  }

  // This adds to the browser's history, so Back returns to a tower that was passed too quickly.
  fn shuffle() {
    fresh = another_seed(@design, Random.below(names.seed_count))
    turntable.face_front()
    router.step(router.with_current_query("/?seed={fresh}"))
  }

  <title>"{names.title(@spelling)} · The Impossible Tower"</title>
  <main class="workshop dark">
    <header>
      <h1>"The Impossible Tower"</h1>
      <p>"Stairs that climb forever. They join up perfectly on paper, and could never be built."</p>
    </header>
    <Studio
      design={@design}
      title={names.title(@spelling)}
      tower={@tower}
      pointers={edit @pointers}
    />
    <Dials
      design={@design}
      spelling={@spelling}
      on.type={type_seed(value)}
      on.choose={choose(value)}
      on.shuffle={shuffle()}
    />
    <Sharing design={@design} spelling={@spelling} tower={@tower} pointers={@pointers}/>
    <toasts.ToastList/>
  </main>
}

view Lost() at else {
  <title>"The Impossible Tower"</title>
  <main class="flow narrow dark">
    <h1>"These stairs lead nowhere"</h1>
    <p>"There's no tower at this address. " <a href="/">"Go back to the first one."</a></p>
  </main>
}
