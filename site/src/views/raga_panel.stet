import ../library
import ../rules/pitch { highest_home, kattai, key_name, lowest_home, spell }
import ../rules/raga { Raga, janyas, named }
import ../rules/swara { Note, Script, Swara }

fn choose_raga(name: Str) {
  found = if library.own.raga?.name() == name {
    library.own.raga
  } else {
    named.first_where(it => it.name() == name)
  }

  raga = found else return
  library.change(it => it.raga = raga)
}

table script_label(script: Script) -> Str {
  :syllables => "sa ri ga"
  :letters   => "S R G"
  :tamil     => "Tamil"
}

pub view RagaPanel() {
  live sheet = library.sheet

  <label>
    "Raga"
    <select value={@sheet.raga.name()} on.change={choose_raga(value)}>
      if library.own.raga is some(own) { <option value={own.name()}>{own.name()}</option> }
      <optgroup label="Janya ragas">
        for janya in janyas { <option value={janya.name}>{janya.name}</option> }
      </optgroup>
      <optgroup label="The 72 melakartas">
        for melakarta in 1..=72 {
          name = Raga { melakarta }.name()
          <option value={name}>"{name} ({melakarta})"</option>
        }
      </optgroup>
    </select>
  </label>
  <label>
    "Home pitch"
    <select
      aria-label="Home pitch"
      value={@sheet.home}
      on.change={library.change(it => it.set_home(value))}
    >
      for home in lowest_home..=highest_home {
        <option value={home}>"{key_name(home).text()}, {kattai(home)}"</option>
      }
    </select>
    <small>"This moves the sound and the Western names. The syllables stay as written."</small>
  </label>
  <ul aria-label="Scale">
    for swara in Swara.all { <Degree swara={swara}/> }
  </ul>
  <div class="row">
    "Show swaras as"
    <div class="segmented end" role="group" aria-label="Show swaras as">
      for script in Script.all {
        <button
          aria-pressed={script == @sheet.script}
          on.click={library.change(it => it.script = script)}
        >
          {script_label(script)}
        </button>
      }
    </div>
  </div>
}

view Degree(swara: Swara) {
  sheet = library.sheet

  <li class.omitted={not sheet.raga.has(swara)}>
    <label>
      <input
        type="checkbox"
        aria-label="Use {swara.name}"
        checked={sheet.raga.has(swara)}
        disabled={swara is :sa}
        on.change={library.change(it => it.raga.set_used(swara, checked))}
      />
      <b>{swara.name}</b>
    </label>
    <span class="kind">
      {sheet.raga.title(swara)} " " <small>{sheet.raga.symbol(swara)}</small>
    </span>
    <span class="western">{spell(Note { swara }, sheet.raga, sheet.home).letter()}</span>
  </li>
}
