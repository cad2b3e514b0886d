// What there is to say about a tower's routes, and the controls that point things out on the plate.
import icons { Icon }
import ./annotations { Pointers }
import ./circuit { Circuit }
import ./climbers { steps_climbed }
import ./motion
import ./tower { Tower }

pub view Ledger(tower: Tower, edit pointers: Pointers) {
  <section class="ledger" aria-labelledby="ledger-heading">
    <h2 id="ledger-heading">"Once round each storey " <small>"Pick one to trace it."</small></h2>
    <ul>
      for floor, storey in reverse tower.storeys key floor {
        <li>
          <Route
            floor={floor}
            circuit={storey.circuit}
            is_traced={@pointers.traced_floor == floor}
            on.pick={@pointers.traced_floor = if value { floor } else { none }}
          />
        </li>
      }
    </ul>
    if not tower.left_out.is_empty() {
      <label class="left-out">
        <input type="checkbox" checked={edit @pointers.shows_left_out}/>
        "Outline the {tower.left_out.size.with_noun("ornament", "ornaments")} left out to keep the false joints in view"
      </label>
    }
  </section>
}

view Route(floor: Int, circuit: Circuit, is_traced: Bool, on.pick: Bool) {
  <button class="plain route" aria-pressed={is_traced} on.click={on.pick(not is_traced)}>
    <span>"Storey {floor + 1} "</span>
    <span class="steps">"{circuit.steps_up()} up, {circuit.steps_down()} down "</span>
    if circuit.is_endless() {
      <span class="endless">"endless"</span>
    } else if circuit.is_waterfall() {
      <span class="endless">"waterfall"</span>
    } else {
      <span class="muted">"honest"</span>
    }
  </button>
}

pub view Tally(tower: Tower) {
  live steps = tower.storeys.sum(storey => steps_climbed(storey.circuit, motion.time))
  live has_climbers = not tower.storeys.all(storey => storey.circuit.is_waterfall())
  live movers = if @has_climbers { "the climbers" } else { "the water" }

  <div class="tally">
    <button
      class="icon"
      aria-label={if motion.is_running { "Rest {@movers}" } else { "Send {@movers} on" }}
      on.click={motion.toggle()}
    >
      <Icon name={if motion.is_running { icons.pause } else { icons.play }}/>
    </button>
    <p>
      if @has_climbers {
        <b>{@steps.with_commas()}</b>
        " {if @steps == 1 { "step" } else { "steps" }} climbed, and nobody is any nearer the top."
      } else {
        "The water falls forever, and is never any lower."
      }
    </p>
  </div>
}
