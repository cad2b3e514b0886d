// The controls that choose a design.
import icons { Icon }
import ./design { Design, OrnamentKind, longest_seed, most_ornament, most_storeys }

pub view Dials(design: Design, spelling: Str, on.type: Text, on.choose: Design, on.shuffle) {
  <section class="dials" aria-label="Design">
    <label>
      "Seed"
      <input
        class="seed"
        value={spelling}
        maxlength={longest_seed}
        placeholder="Any word, or your name"
        autocomplete="off"
        spellcheck={false}
        on.input={on.type(value)}
      />
    </label>
    <button on.click={on.shuffle()}><Icon name={icons.dices}/>"Grow another"</button>

    <Dial
      name="Height"
      reading={design.height.with_noun("storey", "storeys")}
      least={1}
      most={most_storeys}
      setting={design.height}
      on.set={on.choose(design.with_height(value))}
    />
    <Dial
      name="Paradoxes"
      reading={if design.paradoxes == 0 { "none" } else { "{design.paradoxes}" }}
      most={most_storeys}
      setting={design.paradoxes}
      on.set={on.choose(design.with_paradoxes(value))}
    />
    <small class="muted">"Each paradox takes up a whole storey."</small>
    <Dial
      name="Waterfalls"
      reading={if design.waterfalls == 0 { "none" } else { "{design.waterfalls}" }}
      most={most_storeys}
      setting={design.waterfalls}
      on.set={on.choose(design.with_waterfalls(value))}
    />
    <small class="muted">"The other paradoxes are staircases."</small>
    <Dial
      name="Ornament"
      reading={describe_ornament(design.ornament)}
      most={most_ornament}
      setting={design.ornament}
      on.set={on.choose(Design { ..design, ornament: value })}
    />
    <fieldset class="kinds" aria-label="Kinds of ornament" disabled={design.ornament == 0}>
      for kind in OrnamentKind.all {
        <label>
          <input
            type="checkbox"
            checked={design.ornament_kinds.has(kind)}
            on.change={on.choose(design.with_ornament_kind(kind, checked))}
          />
          {kind.label}
        </label>
      }
    </fieldset>
  </section>
}

table describe_ornament(ornament: Int) -> Str {
  0     => "bare"
  1..=3 => "modest"
  4..=7 => "handsome"
  else  => "lavish"
}

pub view Dial(name: Str, reading: Str, least: Int = 0, most: Int, setting: Int, on.set: Int) {
  <label class="dial">
    <span>{name}</span>
    <span class="reading">{reading}</span>
    <input
      type="range"
      aria-label={name}
      aria-valuetext={reading}
      min={least}
      max={most}
      value={setting}
      on.input={on.set(value)}
    />
  </label>
}
