# Swara and Tala Sheet

Type Carnatic swaras, and see them laid out in their tala, with octave dots, speed lines and lyrics. Give it a closing phrase, and it works out where to begin so that the third time through lands on the beat you want. It runs in the browser, with no server, and keeps your sheets there.

It's written in Stet, whose pages are experimental. It has been tried only in Chromium.

    stet run --watch    # serves it at http://127.0.0.1:8080, with Node 22.15 or later
    stet test           # runs the tests, for which it needs Chromium
    stet prove          # proves the claims
    stet release        # writes the site to site/dist

## Using it

- **Write** the music, as below. Click a problem to go to it. Undo and redo step through what you typed there, and leave Write's fields alone while another tool is open.
- **Tala** starts from a known tala or builds your own, with up to 12 angas of up to 16 beats.
- **Raga and pitch** has the 72 melakartas, any of them with swaras left out, and the pitch of sa. A swara outside the raga is underlined in red.
- **Your latest own tala and scale** stay in their lists while you try known ones, until you open another sheet or reload the page.
- **Closing** takes a phrase, the gap between its three playings, and the beat to land on. Let the page choose the start, or choose one yourself and see by how much it misses. While any of its fields has a mistake, the report is red, and names each such field and its first mistake. Its figures are then those of the notes that could be read.
- **Close each section** with a `closing:` line in Write. It's placed and judged as the Closing tab's is, which still comes last, and the music below goes on the moment that its third phrase stops. Its report is beneath the row where it ends, with **Hear it** and a button that goes to its line. A miss is also among Write's problems.
- **Misses, waits and cuts are counted in pulses,** as in "Falls short by 5 pulses in nadai 4" and the label "wait 29 pulses". A pulse is what one comma would last just after the music above the closing, outside any brackets. So it's in the music's nadai there, and not the Closing tab's, a phrase's or a gap's. Places, the sum under the wheel, the messages about bars and a clicked note's length are in beats, and the tab's offer of longer gaps counts the gap's own commas.
- **A closing that waits more than half a cycle** to land also says how much to cut from the music instead, if there's that much since the last closing.
- **Click a note** to hear it and see its Western name. The arrow keys go on to the next. **Play**, or Ctrl+Enter, plays the sheet with claps and a drone.
- **Sheets** has your pieces and four samples. A reloaded tab comes back to its own sheet. A new tab, or one whose sheet has gone, opens the last that any tab opened. **Export** prints one, or saves it as MIDI or as a file for **Open**.
- **If the save is damaged,** every sheet that can be read is still listed, and the samples stand in only if none can. A notice offers the rest of the save as a download, at each visit, until you dismiss it. That discards the text. Sheets that an earlier version of the page hid are added to the end of the list.
- **A sheet is damaged** if it can't be read, if it has a field that the page has never written, at any depth, or if its raga leaves out sa, or a swara twice. **Open** refuses such a file. A field that's absent keeps its default, but `null` for one of a sheet's fields is damage.

| Type | For |
|-|-|
| `sa ri ga`, `s r g`, `srg` or `ஸ ரி க` | Notes of one pulse each. Capitals, spaces and hyphens make no difference, apart from `gap` on a closing's line |
| `sa'` and `ni.` | An octave up or down, and two at most |
| `,` and `;` | Holding for one more pulse, or two |
| `_` | A pulse of silence |
| `(sa ri)` | Twice the speed, with a line above. Brackets go three deep, within one line |
| `nadai 3` | From here on, this many pulses to a beat, from 1 to 9. It starts at 4 |
| `\|` and `\|\|` | A check that an anga or a cycle ends here. They're optional, and move nothing |
| `> va-ra _ vī` | Lyrics for the line above, a syllable to a note. `_` skips a note, as does a lone hyphen, and commas, semicolons and bars are passed over |
| `# Pallavi` | A heading. It doesn't begin a new cycle. One that has no row left to stand over goes beneath the last row and its reports, or stands alone if there's no music |
| `closing: d p g r s` | A phrase to play three times, so that it lands. A `>` line beneath has the lyrics of all three. These parts may follow it, in any order, once each |
| `gap: g ,` | What's played between the phrases. Like the phrase, it starts from the music's nadai, and a `nadai` within it ends with it |
| `land: 1+1/2` | The beat to land on, and perhaps a fraction below one, with a denominator from 2 to 9. It's beat 1 if left out |
| `begin: now` or `begin: 5` | Straight after the music, or at a place. Left out, the closing begins where it will land |

In lyrics, a closing's too, a hyphen that touches a syllable skips no note, even across commas, semicolons or bars, as in `vī|-nā`. It's printed once, after the syllable before it on its line, if there is one. A hyphen that stands alone, as in `va - ra`, or directly follows another, as in `va--ra`, skips a note. `_-` skips just one.

On a closing's line, `gap` as a word of its own, in any capitals and with no colon, is a mistake in the phrase or gap where it stands, and adds no notes. Write `gap:` for the gap, or `ga pa` for the notes. Everywhere else, the Closing tab included, `gap` is two notes.

A mistake in a closing line's phrase, gap or lyrics is stepped over, and turns its report red. The closing is left off, and takes no time, if it has no phrase, a part given twice, a place that can't be read, or a beat that the tala lacks. Its report then says why, and its lyrics go under no other notes.

## The rules that it keeps

The rules below are proved for every sheet, by the claims in site/src/rules/. The proofs are about the answers that the page works out, and don't promise that it always reaches one. Two jobs lie outside all of them, and are only tested:

- **Making sense of what you type:** which notes a word spells, the number after `nadai`, which note each syllable of the lyrics goes under, which lines are closings and what their parts say, and what counts as a mistake. The rules hold for the sheet as it was read.
- **The page itself:** drawing and printing the answers, making the sound, saving in the browser, and what each field and button does.

The rules:

- **Note lengths are exact fractions of a beat.** Each note, comma and rest lasts one pulse of the latest nadai, halved for each open bracket up to three, and begins exactly where the one before it ends. No comma, rest or bracket in a line of swaras is lost or made up, and lyrics never change the music.
- **Every complete row holds exactly one cycle.** The rows are the cycles in order, each cut into the tala's angas. Each beat has what's played then, with its octaves, speeds and lyrics, and no music is left off the end. Headings, widths, the marks on swaras outside the raga, and every label but a wait's are only tested.
- **Closings never drop, overlap or reorder the music.** Each closing line comes just after the music above it, and the tab's closing comes last. A closing is any wait, the phrase three times with the gap between, and for the tab's, what's played on landing. The music goes on exactly where the third phrase stops, even after a miss. A closing line starts from the music's nadai, and doesn't change it. That later bars and headings move along too is only tested.
- **A closing lands if you let the page choose its start,** whatever comes before it. However its start is chosen, no closing begins before the music above it ends, or waits a whole cycle.
- **A closing is left off only for a reason:** it has no phrase, a beat that the tala lacks, a part given twice or a place that can't be read. It then takes no time.
- **A closing that misses is reported with the exact shortfall or excess.** If its third phrase stops on the target, the report says that it lands. If not, it says which way it misses the nearest landing, by exactly how many pulses, and where to begin instead. The rest of its wording, and the sum under the wheel, are only tested.
- **A closing's miss or wait is the same figure wherever it's shown.** It's counted in the nadai that the music has reached just above the closing. A wait's label, and the report on a closing that lands, both give exactly the time from the end of the music to the closing's start. A closing line that misses has a problem in its report's own words, and one that's left off has a problem too. That Write lists them, on the right line, is only tested.
- **A whole number of pulses lasts as long as that many commas** typed just after the music. That typing or deleting those commas mends the closing is only tested, for music in one nadai with no brackets. It doesn't mend a miss from a start that you chose, as with `begin: 5`.
- **A cut that's offered leaves no wait,** if just that much time is cut, and never reaches back into an earlier closing. The report gives its exact length and the new start. When one is offered is only tested.
- **Longer gaps that the tab offers land the closing with no wait.** They change nothing but the gap and the choice of where to begin. That the gap keeps its own notes is only tested.
- **A closing in which a mistake is found is never reported as simply right.** The tab's report has a warning, unless the phrase is blank. A closing line's report is green if it lands with no mistake in its phrase, gap or lyrics, and red otherwise, and it goes with the row where the closing ends. A mistake in the music above a closing doesn't count. Which fields a warning names is only tested.
- **Changing the home pitch never alters the written syllables,** or anything else in the sheet. Every note's pitch moves by the same interval.
- **The melody has every note of the sheet and no other,** at its time and pitch, held through its commas.
- **A note's Western name is a name of the pitch that's played.** Its letter is as many letters above sa's as the swara is above sa, and every scale rises from sa to ni. That the pitch is the right one for the raga, and writing the name out, are only tested.
- **Changing, opening or deleting one sheet leaves the others,** and any unread text from a damaged save.
- **Reading the notation never crashes or goes on forever,** whatever is typed. Elsewhere, an index or a sum that the compiler can't prove safe is checked as the page runs.

The rest is only tested. That includes these rules, which must always hold:

- Sound saves and files from older versions still open. Damage to one sheet never costs another, and damage to a field's name never loses work unannounced.
- Undo never gives text that you didn't have.
- A bar or comma between a syllable and its hyphen never moves a syllable to another note.
- Every heading is on the sheet exactly once.
- No label, lyric or report is printed over another.

The tests are of three kinds:

- **Against plain models, on generated input or on every small case:** the reading of words, lyrics and headings, the check of a single bar, every word of the report on a placed closing, the notes, headings, waits and reports of a sheet with many closing lines, the 72 scales, the claps, the MIDI file's notes, a save that's damaged or cut short at each byte, and a save or a file with each name misspelled.
- **On chosen examples:** several bars that are out, the janyas, all names, the drone, and the files.
- **On the page, in Chromium:** every sign, dot, speed line, lyric and label of six sheets is read back and compared with its engraving. Labels, lyrics and the reports between rows are measured on eleven crowded sheets, at two widths and in print, to see that they're whole and apart. The wheel, the piano, the reports, the controls, undo from each tool, and saving, also from two tabs at once, are compared with answers worked out by hand. The tests check which frequencies are asked for and when, but nothing tests how they sound, or how Tamil looks.

## Choices where the brief is silent

- The landing is the moment just after the third phrase. For a closing whose own last note falls on the beat, put that note at the start of the gap, and in "Played on landing".
- A miss is measured to the nearest time that the target comes round after the closing has begun. Half a cycle either way counts as a shortfall.
- A miss, a wait or a cut isn't always a whole number of pulses, as after brackets or when nadais are mixed. It's never rounded, since a miss has to be exact, so it may read "1⅔ pulses" or "½ pulse". Plain commas alone can't mend that.
- A `nadai` after the music's last note counts, since a comma typed there would follow it. A cut is counted in that nadai too, even if it reaches back into notes of another, so it isn't always the number of commas to delete.
- A start that you chose, as with `begin: 5`, stays where it is, so more or fewer commas in the music don't mend its miss.
- A mistake in the music leaves the closing below it green, with the figures of the notes that could be read. Write lists the mistake, but the sheet and its printout have no warning.
- Bars are checked in the music alone. In a closing's phrase, gap and other notes they're passed over, since the phrase falls at three different places. A bar in `land:` or `begin:`, as in `land: 1 ||`, makes that part unreadable, and the closing is left off.
- Each of a closing's fields starts from the closing's own nadai, whatever the music or another field ended in.
- A closing line's `gap:`, `land:` and `begin:` have to begin a word, so `ggap:` is a mistake and adds no note. A place may also use ½, ⅓, ⅔, ¼ and ¾, as the reports do. A second `closing:` on the line counts as a part given twice.
- A heading above a closing line stands where the music above it ends, so it names the start of any wait, which can be a cycle before the closing.
- In lyrics, only the plain hyphen parts syllables, and not an en dash or a non-breaking hyphen. Any other sign that stands alone, such as a bracket, is a syllable and takes a note. No problem is listed for either.
- A closing line has one line of lyrics. A second is a problem on its own line, as it is under any music.
- The report on a closing that's left off is beneath the row where the music above it ends, or above the first row if there's no such music. It gives one reason, and Write lists them all. It has no **Hear it**.
- A bar that's out by just as much as the one before it isn't reported again, unless a closing has been placed between them.
- Syllables to spare in a closing's lyrics count as a mistake in that field.
- The time between the music and the closing is silent, and is drawn hatched.
- Pitches are equal-tempered and have no gamakas. A raga is a set of swaras, with no separate way up and down.
- A cycle that's too wide for the window folds onto more lines, at the same beats in every cycle. It's still one numbered row. Its lines aren't stretched to fill the paper, so that a beat is as wide on one as on another.
- A note is at least as wide as its label and its lyric, and its beat is widened to match in every cycle. The beat's width is a guess from the letters. If the words still don't fit, the beat folds, and a word that's wider than its beat wraps.
- The MIDI file has the melody alone.

## Limits

- Of two tabs' changes to one field, the later wins, even from a tab that was frozen and missed the other's save.
- A tab whose save failed for lack of room doesn't save again once another tab has saved, even after room is made. It goes on saying so, and the other tab's work is safe.
- Deleting a sheet asks nothing. It's final after ten seconds, or sooner if the page is reloaded.
- The Closing tab's fields lose their undo when you look at another tool.
- A browser that's killed can lose its last minute of saves, with no notice.
- The Closing tab offers longer gaps only if adding 12 pulses or fewer to each would leave no wait.
- A report can advise a start that `begin:` can't read, such as beat 4 + 7/12. Leave `begin:` out to begin there.
- From cycle 100 on, a row's number loses its first digit, on the screen and in print. From 10 on, it can lose part of it.
- In high contrast, with forced colours, the octave dots, a wait's hatching and a landing's pennant can't be seen.
- In a long tala, the fixed beat numbers can cover the line that's being played, as at 29 beats in a laptop's window, or all of the music, as at 128.
- Any change during **Play** disturbs its time. Dragging the tempo nearly stops it, and a held note isn't taken up again after **Drone** is switched.
- **Play** scrolls to the cycle and not the note, so on a phone the note that's sounding can be out of view.
- Sheets of many thousand notes are slow.

## The code

site/src/rules/ has no vars or views. `notation` reads the text into steps, `closing_line` reads a closing's line, `score` sets steps in time, `closing` adds a closing, `sections` puts each line's in its place, `layout` cuts the rows, and `engraving` decides what's drawn. `report` says how each closing went, `damage` tells a damaged save or file from an intact one, `salvage` finds the sheets in a damaged save, and `own_choices` remembers one's own tala and scale. `meaning`, `numerals` and `depiction` are never built. They say, for the claims, what the notation means, how a number reads and what a drawn row has to show, so keep them apart from the code that they judge. `library`, `player` and `speaker` hold the state, and views/ draws it.

The page uses Stet's look, icons, tabs, menus, toasts, tooltips, shortcuts, list keys, file button, code field and divider. It leaves these parts:

- extra/panes, apart from its divider, since the two sides have to stack on a phone and give way to the sheet alone on paper.
- extra/data_table, since neither the sheet nor the seven swaras of a scale can be sorted or filtered.
- extra/sortable, since an anga is only a number, and it's as quick to change two as to swap them.
- extra/undo, since the fields have the browser's own undo, within the limits above, and a deleted sheet has a toast's.
- widgets/combobox, since a select shows the ragas in their numbered order, and finds one by its first letters.
