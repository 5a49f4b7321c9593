// The sheet as it would be printed.
import ../library
import ../player
import ../rules/engraving { Cycle, ems, engrave }
import ../rules/pitch { kattai, key_name }
import ../rules/sheet { Sheet }
import ../rules/tala { Tala }
import ./beat_box { BeatBox }
import ./line_reports { LineReports }
import ./verdict_note { VerdictNote }

live engraving = engrave(library.sheet)
live playing_beat = player.playhead.map(time => library.sheet.tala.place_at(time).beat)
live playing_cycle = player.playhead.map(time => time / library.sheet.tala.ticks() + 1)

task follow_the_music {
  restart on @playing_cycle

  if @playing_cycle is some(cycle) { Window.scroll_into_view("cycle-{cycle}") }
}

pub view Paper() {
  sheet = library.sheet

  <article class="paper" aria-label="Sheet">
    <Masthead sheet={sheet}/>
    <div
      class="cycles"
      style.--row-width={ems(@engraving.beat_widths.sum())}
      style.--beats={sheet.tala.beats()}
      style.--angas={sheet.tala.angas.size}
    >
      <Ruler tala={sheet.tala} widths={@engraving.beat_widths}/>
      <LineReports row={0}/>
      for cycle in @engraving.cycles {
        <CycleRow cycle={cycle} widths={@engraving.beat_widths}/>
      }
      if @engraving.last_heading != "" { <h2>{@engraving.last_heading}</h2> }
    </div>
    if @engraving.cycles.is_empty() {
      <p class="blank">
        "Type some swaras, such as " <code>"sa ri ga ma"</code> ", and they'll line up here."
      </p>
    }
    if library.report is some(report) {
      <footer><VerdictNote report={report}/></footer>
    }
  </article>
}

view Masthead(sheet: Sheet) {
  <header>
    <h1>{sheet.name()}</h1>
    <dl>
      <div><dt>"Raga"</dt><dd>{sheet.raga.name()}</dd></div>
      <div><dt>"Tala"</dt><dd>{sheet.tala.text()}</dd></div>
      <div><dt>"Sa"</dt><dd>"{key_name(sheet.home).text()}, {kattai(sheet.home)}"</dd></div>
      <div><dt>"Tempo"</dt><dd>"{sheet.tempo}"</dd></div>
    </dl>
  </header>
}

view Ruler(tala: Tala, widths: [Int]) {
  <div class="angas ruler">
    for index, anga in tala.counts() key index {
      <div class="anga">
        for count in anga {
          <div
            class="count"
            class.now={count.number == @playing_beat}
            style.--width={ems(widths.get(count.number - 1) else 0)}
          >
            <b>"{count.number}"</b>
            if count.gesture is :clap | :wave { <small>{count.gesture.name}</small> }
          </div>
        }
      </div>
    }
  </div>
}

view CycleRow(cycle: Cycle, widths: [Int]) {
  <section id="cycle-{cycle.number}" class="cycle" aria-label="Cycle {cycle.number}">
    if cycle.heading != "" { <h2>{cycle.heading}</h2> }
    <div class="angas">
      <span class="cycle-number" aria-hidden="true">"{cycle.number}"</span>
      for index, anga in cycle.angas key index {
        <div class="anga">
          for beat in anga {
            <BeatBox beat={beat} width={widths.get(beat.number - 1) else 0}/>
          }
        </div>
      }
    </div>
    <LineReports row={cycle.number}/>
  </section>
}
