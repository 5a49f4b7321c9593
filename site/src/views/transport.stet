import icons { Icon }
import ../library
import ../player
import ../rules/sheet { fastest_tempo, slowest_tempo }

pub view Transport() {
  <div class="row transport">
    <button
      class="primary"
      data-tip="Ctrl+Enter, or ⌘ Enter on a Mac"
      disabled={not player.is_playing and library.arrangement.score.end == 0}
      on.click={player.toggle()}
    >
      if player.is_playing {
        <Icon name={icons.square}/> "Stop"
      } else {
        <Icon name={icons.play}/> "Play"
      }
    </button>
    <input
      type="range"
      aria-label="Tempo"
      min={slowest_tempo}
      max={fastest_tempo}
      value={library.sheet.tempo}
      on.input={library.change(it => it.tempo = value)}
    />
    <span class="muted tempo">"{library.sheet.tempo} bpm"</span>
    <label>
      <input type="checkbox" checked={player.has_hand} on.change={player.set_hand(checked)}/>
      "Claps"
    </label>
    <label>
      <input type="checkbox" checked={player.has_drone} on.change={player.set_drone(checked)}/>
      "Drone"
    </label>
  </div>
}
