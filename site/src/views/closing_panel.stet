import icons { Icon }
import ../library
import ../player
import ../rules/beats { Nadai, Pace, nadai_name, number_text, ticks_per_beat }
import ../rules/closing { Closing, Entry }
import ../rules/placement { Placement }
import ../rules/problem { Problem }
import ../rules/report { Field }
import ../rules/tala { BeatNumber, Offset, Place }
import ../rules/verdict { working }
import ./text_field { TextField }
import ./verdict_note { VerdictNote }
import ./wheel { Wheel }

live closing = library.sheet.closing

fn change(make_change: pure fn(edit Closing)) { library.change(it => make_change(edit it.closing)) }

table entry_label(entry: Entry) -> Str {
  :calculated  => "Where it will land"
  :after_music => "Straight after the music"
  :chosen      => "On a beat that I choose"
}

pub view ClosingPanel() {
  <Phrases/>
  <div class="pair">
    <label>
      "Nadai"
      <select value={@closing.nadai} on.change={change(it => it.nadai = value)}>
        for nadai in 1..=9 { <option value={nadai}>{nadai_option(nadai)}</option> }
      </select>
    </label>
    <PlaceField label="Land on" place={@closing.target} on.pick={change(it => it.target = value)}/>
    <label>
      "Begin"
      <select value={@closing.entry} on.change={change(it => it.entry = value)}>
        for entry in Entry.all { <option value={entry.name}>{entry_label(entry)}</option> }
      </select>
    </label>
    if @closing.entry is :chosen {
      <PlaceField
        label="Begin on"
        place={@closing.chosen_start}
        on.pick={change(it => it.chosen_start = value)}
      />
    }
  </div>
  <div role="status"><Result/></div>
  if library.arrangement.placement() is some(placement) {
    <figure>
      <Wheel tala={library.sheet.tala} placement={placement}/>
      <figcaption>
        <b>{working(placement)}</b> "The three phrases wind clockwise to the flag."
      </figcaption>
    </figure>
  }
}

fn nadai_option(nadai: Nadai) -> Text {
  if nadai is 3 | 4 | 5 | 7 | 9 { "{nadai}, {nadai_name(nadai)}" } else { nadai_name(nadai) }
}

view Phrases() {
  live mistakes = @closing.read().mistakes

  <SwaraField
    label={Field.phrase.label}
    text={@closing.phrase}
    mistakes={@mistakes.phrase + @mistakes.lyrics}
    on.edit={change(it => it.phrase = copy value)}
  />
  <label>
    {Field.lyrics.label}
    <TextField text={@closing.lyrics} on.edit={change(it => it.lyrics = copy value)}/>
  </label>
  <div class="pair">
    <SwaraField
      label={Field.gap.label}
      text={@closing.gap}
      mistakes={@mistakes.gap}
      on.edit={change(it => it.gap = copy value)}
    />
    <SwaraField
      label={Field.finish.label}
      text={@closing.finish}
      mistakes={@closing.read_finish().problems}
      on.edit={change(it => it.finish = copy value)}
    />
  </div>
}

view SwaraField(label: Str, text: Str, mistakes: [Problem], on.edit: Text) {
  <label>
    {label}
    <TextField
      class="swaras"
      aria-label={label}
      aria-invalid={not mistakes.is_empty()}
      autocapitalize="off"
      spellcheck="false"
      text={text}
      on.edit={on.edit(value)}
    />
    if mistakes.first() is some(first) { <small class="danger">{first.message}</small> }
  </label>
}

// The offsets are the quarters of a beat, the closing's own pulses, and the one that's chosen now.
fn offsets(chosen: Offset, nadai: Nadai) -> List<Int> {
  pulses = List.filled_by(nadai, at => at * Pace { nadai }.ticks())
  quarters = List.filled_by(4, at => at * ticks_per_beat / 4)
  var found: List<Int> = [chosen]
  for offset in pulses + quarters {
    if not found.has(offset) { found.push(offset) }
  }

  found.sorted()
}

view PlaceField(label: Str, place: Place, on.pick: Place) {
  beats = library.sheet.tala.beats()

  <div class="place" role="group" aria-label={label}>
    <span>{label}</span>
    <select
      aria-label="{label} beat"
      value={place.beat}
      on.change={on.pick(Place { ..place, beat: value })}
    >
      for beat in 1..=beats { <option value={beat}>"beat {beat}"</option> }
      if place.beat > beats {
        <option value={place.beat} disabled>"beat {place.beat}"</option>
      }
    </select>
    <select
      aria-label="{label} fraction"
      value={place.offset}
      on.change={on.pick(Place { ..place, offset: value })}
    >
      for offset in offsets(place.offset, @closing.nadai) {
        <option value={offset}>"+ {number_text(offset)}"</option>
      }
    </select>
  </div>
}

view Result() {
  if library.report is some(report) {
    <VerdictNote report={report}>
      if library.arrangement.placement() is some(placement) { <Actions placement={placement}/> }
    </VerdictNote>
  } else {
    <p class="muted">
      "Type a phrase, such as " <code>"da pa ga ri sa"</code> ", to see where to begin it."
    </p>
  }
}

view Actions(placement: Placement) {
  <div class="row actions">
    <button class="small" on.click={player.play_from_top_of_cycle(placement.start)}>
      <Icon name={icons.play}/>"Hear it"
    </button>
    if placement.outcome is not :lands {
      <button class="small primary" on.click={change(it => it.entry = :calculated)}>
        "Begin there"
      </button>
    }
    if @closing.pulses_to_fill_wait(placement) is some(pulses) {
      <button class="small" on.click={change(it => it = it.with_longer_gaps(pulses))}>
        "Add {pulses.with_noun("pulse", "pulses")} to each gap, with no wait"
      </button>
    }
  </div>
}
