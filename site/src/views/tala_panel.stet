import icons { Icon }
import ../library
import ../rules/tala { Anga, Tala, max_anga_beats, max_angas, presets }
import ./wheel { Wheel }

// One's own tala is the choice that has no name.
fn choose_tala(name: Str) {
  found = if name == "" {
    library.own.tala
  } else {
    presets.first_where(it => it.name == name)?.tala
  }

  tala = found else return
  library.change(it => it.tala = tala)
}

pub view TalaPanel() {
  live tala = library.sheet.tala

  <label>
    "Start from"
    <select value={@tala.name() else ""} on.change={choose_tala(value)}>
      if library.own.tala is not none { <option value="">"Your own tala"</option> }
      for preset in presets { <option value={preset.name}>{preset.name}</option> }
    </select>
  </label>
  <Wheel tala={@tala}/>
  <ol aria-label="Angas" tabindex="-1">
    for index, anga in @tala.angas key index { <AngaRow tala={@tala} index={index} anga={anga}/> }
  </ol>
  <div class="row">
    <button
      disabled={@tala.angas.size == max_angas}
      on.click={library.change(it => it.tala.add_anga())}
    >
      <Icon name={icons.plus}/>
      "Add an anga"
    </button>
    <label class="end">
      <input
        type="checkbox"
        role="switch"
        checked={@tala.is_chapu}
        on.change={library.change(it => it.tala.is_chapu = checked)}
      />
      "Claps only, as in chapu"
    </label>
  </div>
}

view AngaRow(tala: Tala, index: Size, anga: Anga) {
  number = index + 1

  <li>
    <span class="name">{tala.anga_name(anga)}</span>
    <button
      class="icon small"
      aria-label="Shorten anga {number}"
      disabled={anga == 1}
      on.click={library.change(it => it.tala.resize_anga(index, -1))}
    >
      <Icon name={icons.minus}/>
    </button>
    <span class="size">{anga.with_noun("beat", "beats")}</span>
    <button
      class="icon small"
      aria-label="Lengthen anga {number}"
      disabled={anga == max_anga_beats}
      on.click={library.change(it => it.tala.resize_anga(index, 1))}
    >
      <Icon name={icons.plus}/>
    </button>
    <button
      class="icon small ghost"
      aria-label="Remove anga {number}"
      disabled={tala.angas.size == 1}
      on.click={library.change(it => it.tala.remove_anga(index))}
    >
      <Icon name={icons.trash_2}/>
    </button>
  </li>
}
