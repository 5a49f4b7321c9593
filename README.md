# Swara and Tala Sheet

Type Carnatic swaras, and see them laid out in their tala, with octave dots, speed lines and lyrics. Give it a closing phrase, and it works out where to begin so that the third time through lands on the beat you want. It runs in the browser, with no server, and keeps your sheets there.

It's written in Stet, whose pages are experimental. It has been tried only in Chromium.

    stet run --watch    # serves it at http://127.0.0.1:8080, with Node 22.15 or later
    stet test           # runs the tests, for which it needs Chromium
    stet prove          # proves the claims
    stet release        # writes the site to site/dist

## Using it

- **Write** the music, as below. Click a problem to go to it.
- **Tala** starts from a known tala or builds your own, with up to 12 angas of up to 16 beats.
- **Raga and pitch** has the 72 melakartas, any of them with swaras left out, and the pitch of sa. A swara outside the raga is underlined in red.
- **Closing** takes a phrase, the gap between its three playings, and the beat to land on. Let the page choose the start, or choose one yourself and see by how much it misses.
- **Click a note** to hear it and see its Western name. The arrow keys go on to the next. **Play**, or Ctrl+Enter, plays the sheet with claps and a drone.
- **Sheets** has your pieces and three samples. **Export** prints one, or saves it as MIDI or as a file for **Open**.

| Type | For |
|-|-|
| `sa ri ga`, `s r g`, `srg` or `ஸ ரி க` | Notes of one pulse each. Capitals, spaces and hyphens make no difference |
| `sa'` and `ni.` | An octave up or down, and two at most |
| `,` and `;` | Holding for one more pulse, or two |
| `_` | A pulse of silence |
| `(sa ri)` | Twice the speed, with a line above. Brackets go three deep, within one line |
| `nadai 3` | From here on, this many pulses to a beat, from 1 to 9. It starts at 4 |
| `\|` and `\|\|` | A check that an anga or a cycle ends here. They're optional, and move nothing |
| `> va-ra _ vī` | Lyrics for the line above, a syllable to a note. `_` skips a note |
| `# Pallavi` | A heading. It doesn't begin a new cycle |

## The rules that it keeps

These are proved for every input, of calls that return. The claims are in site/src/rules/.

- **Note lengths are exact fractions of a beat.** Time is counted in whole ticks, and the pulses of every nadai at every speed fill a beat with nothing left over. Each note begins exactly where the one before it ends, and turning a length into a fraction loses nothing.
- **Every complete row holds exactly one cycle.** The nth row is the nth cycle, each of its beats has the notes that are played then, in order, and no music is left off the end.
- **A closing that the page places lands.** It never begins before the music ends, and waits for less than a cycle. It's left off only if it has no phrase, or names a beat that the tala doesn't have.
- **A closing that misses is reported with the exact shortfall or excess.** It's said to land only if three phrases and two gaps end on the target. Otherwise the amount is exactly the distance to the target.
- **Changing the home pitch never alters the written syllables.** It changes nothing else in the sheet, the rows are engraved just the same, and every note's pitch moves by the same interval.
- A note's Western letter, octave and count of sharps or flats give the pitch that's worked out for it, and every scale rises from sa to ni.

These are only tested: reading the typed text, the bar checks, the order of a closing's notes, which swaras each raga has, putting figures and names into words, turning the rows into signs and drawing them, playing, saving, and the files. The page tests read the sheet, the wheel, the piano and the reports back, and compare them with answers worked out by hand. They check which frequencies are asked for and when, but nothing tests how they sound, or how Tamil looks.

## Choices where the brief is silent

- The landing is the moment just after the third phrase. For a closing whose own last note falls on the beat, put that note at the start of the gap, and in "Played on landing".
- A miss is measured to the nearest time that the target comes round after the closing has begun. Half a cycle either way counts as a shortfall.
- The time between the music and the closing is silent, and is drawn hatched.
- Pitches are equal-tempered and have no gamakas. A raga is a set of swaras, with no separate way up and down.
- A cycle that's too wide for the window folds onto more lines, at the same beats in every cycle. It's still one numbered row.
- The MIDI file has the melody alone.

## The code

site/src/rules/ has no vars or views. `notation` reads the text into steps, `score` sets them in time, `closing` adds the ending, `layout` cuts the rows, and `engraving` decides what's drawn. `library`, `player` and `speaker` hold the state, and views/ draws it.

The page uses Stet's look, icons, tabs, menus, toasts, shortcuts, list keys, file button, code field and divider. It leaves these parts:

- extra/panes, apart from its divider, since the two sides have to stack on a phone and give way to the sheet alone on paper.
- extra/data_table, since neither the sheet nor the seven swaras of a scale can be sorted or filtered.
- extra/sortable, since an anga is only a number, and it's as quick to change two as to swap them.
- extra/undo, since the fields have the browser's own undo, and a deleted sheet has a toast's.
- widgets/combobox, since a select shows the ragas in their numbered order, and finds one by its first letters.
- widgets/tooltips, since only two buttons have a hint, and `title` does for those.
