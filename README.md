# Swara and Tala Sheet

This page is for arranging Carnatic music, the classical music of South India. You type the notes, and it lays them out beat by beat, with octave dots, speed lines and lyrics. Give it a closing phrase, and it works out where to begin so that the third time through lands on the beat you want. It keeps your sheets in the browser, and has no server.

## Its words

- A **swara** is a note. The seven are sa, ri, ga, ma, pa, da and ni, and the pitch of sa is the **home pitch**.
- A **raga** is a scale. Here it's one of the 72 **melakartas**, which have all seven swaras, or one of those with some left out.
- A **tala** is a repeating cycle of beats, and an **anga** is a group of beats within it. Adi, the usual tala, has angas of 4, 2 and 2 beats.
- A beat is divided into equal **pulses**, and the **nadai** is how many. A plain swara lasts one pulse.
- A **closing** is a phrase that's played three times, with a **gap** between each two. It **lands** if the moment just after the third is the beat that it was aimed at.

## Running it

The page is written in Stet, whose pages are experimental. It has been tried only in Chromium.

    stet run --watch    # serves it at http://127.0.0.1:8080, with Node 22.15 or later
    stet test           # runs the tests, for which it needs Chromium
    stet prove          # proves the claims
    stet release        # writes the site to site/dist

## A first piece

Choose **New sheet** from **Sheets**, and type this beneath the title in **Write**:

```
# Pallavi
ga , ga ,  pa , pa ,  da , pa ,
> va-ra vī-nā mru-du
closing: da pa ga ri sa  gap: ga ,
> ta di gi na tom
sa , , ,
```

A green report appears beneath the first row:

```
Begin at cycle 1, beat 4 + ¼
Begun there, after a wait of 1 pulse in nadai 4, the closing lands on cycle 2, beat 1.
```

A comma holds a note for one more pulse. So of Adi's 32, the music takes 12 and the closing 3 × 5 + 2 × 2 = 19, which leaves one to wait.

## The tools

- **Write** has the music and lists its problems. Click a problem to go to it. Undo and redo step through what you typed there, and leave its fields alone while another tool is open.
- **Tala** starts from a known tala or builds your own, with up to 12 angas of up to 16 beats.
- **Raga and pitch** sets the raga and the home pitch. A swara outside the raga is underlined in red. Your latest own scale stays in its list while you try known ones, as does your own tala, until you open another sheet or reload.
- **Closing** has the sheet's last closing, with its own nadai and notes to play on landing, and draws it on a wheel. The page can choose its start, or you can.
- Click a note to hear it and see its Western name, and use the arrow keys to go on to the next. **Play**, or Ctrl+Enter, plays the sheet with claps and a drone.
- **Sheets** has your pieces and four samples. **Export** prints one, or saves its melody alone as MIDI, or saves it as a file for **Open**.

## The rules

These include the choices made where SPEC.md is silent.

### What you can type

| Type | For |
|-|-|
| `sa ri ga`, `s r g`, `srg` or `ஸ ரி க` | Notes of one pulse each. Capitals, spaces and hyphens make no difference, apart from `gap` on a closing's line |
| `sa'` and `ni.` | An octave up or down, and two at most |
| `,` and `;` | Holding for one more pulse, or two |
| `_` | A pulse of silence |
| `(sa ri)` | Twice the speed, with a line above. Brackets go three deep, within one line |
| `nadai 3` | From here on, this many pulses to a beat, from 1 to 9. It starts at 4 |
| `\|` and `\|\|` | An optional check that an anga or a cycle ends here, which moves nothing |
| `> va-ra _ vī` | Lyrics for the line above |
| `# Pallavi` | A heading, which doesn't begin a new cycle |
| `closing: d p g r s` | A closing for the section above. The next three may follow on its line, in any order, once each |
| `gap: g ,` | What's played between the phrases |
| `land: 1+1/2` | The beat to land on, which is 1 if left out. It may add a fraction below one, with a denominator from 2 to 9, or ½, ⅓, ⅔, ¼ or ¾ |
| `begin: now` or `begin: 5` | A start straight after the music, or at a place. Without it, the closing begins where it will land |

A bar that's out by just as much as the one before it isn't reported again, unless a closing has been placed between them. A heading with no row left to stand over goes beneath the last row and its reports, or stands alone if there's no music. One above a closing's line stands where the music ends, so it names the start of any wait, which can be a cycle before the closing.

### Lyrics

A line of music or a closing takes one line of lyrics, a syllable to a note, and a closing's are sung three times. Spare syllables are a mistake, and a second line is a problem of its own.

- `_` skips a note. Commas, semicolons and bars are passed over.
- A hyphen that directly follows another, as in `va--ra`, skips a note.
- Otherwise a hyphen that touches a syllable skips none, even across commas, semicolons or bars, as in `vī|-nā`. It's printed once, after the syllable before it on its line, if there is one.
- A hyphen that stands alone, as in `va - ra`, skips a note, but `_-` skips just one.
- An en dash or a non-breaking hyphen doesn't part syllables. Any other sign that stands alone, such as a bracket, is a syllable. Neither is listed as a problem.

### Closings

A line's closing comes just after the music above it, and the Closing tab's comes last. They're placed and judged alike. Any wait is silent and drawn hatched, and the music below goes on the moment that the third phrase stops. If a closing's own last note should fall on the beat, put that note at the start of the gap, and in "Played on landing".

- Each field starts from the closing's own nadai, which on a line is the music's. A `nadai` within a field ends with it.
- Bars are passed over in a closing's notes, since the phrase falls at three different places.
- A miss is measured to the nearest time that the target comes round after the closing has begun. Half a cycle either way counts as a shortfall.
- A closing that waits more than half a cycle to land also says how much to cut from the music instead, if there's that much since the last closing.
- A line's report is beneath the row where it ends, with **Hear it** and a button that goes to the line. A miss is also among Write's problems.

### Counting in pulses

Misses, waits and cuts are counted in pulses, as in "Falls short by 5 pulses in nadai 4". A pulse here is what one comma would last just after the music above the closing, outside any brackets. So a `nadai` after the music's last note counts, and the nadai of the tab, a phrase or a gap doesn't. The tab's offer of longer gaps counts the gap's own commas instead. Places, the sum under the wheel, the messages about bars and a clicked note's length are in beats.

Typing or deleting that many commas mends the closing, except in these cases:

- After brackets or mixed nadais, the count may be "1⅔ pulses" or "½ pulse". It's never rounded.
- A cut may reach back into notes of another nadai, whose commas have another length.
- A start that you chose, as with `begin: 5`, stays where it is.

### Mistakes in a closing

A mistake in any of a closing's fields, its lyrics included, is stepped over. The report turns red, names each such field with its first mistake, and gives the figures of the notes that could be read. A mistake in the music above leaves it green. Write lists that, but the sheet and its printout have no warning.

On a closing's line, `gap` as a word of its own, in any capitals and with no colon, is a mistake in the phrase or gap where it stands, and adds no notes. Write `gap:` for the gap, or `ga pa` for the notes. Everywhere else, the Closing tab included, it's two notes. `gap:`, `land:` and `begin:` have to begin a word, so `ggap:` is a mistake too, and adds no note.

A closing is left off the sheet for these reasons. Its report gives the first, and Write lists all of a line's, in this order:

1. A part of its line is given twice, as a second `closing:` is, or has a place that can't be read, as in `land: 1 ||`, or names a beat that no tala has. These come as they were typed.
2. It has no phrase. In the Closing tab, that only means that there's no closing.
3. This tala lacks the beat to land on, or the beat to begin on.

It then takes no time, and its lyrics go under no other notes. A line's report has no **Hear it**, and is beneath the row where the music above it ends, or above the first row if there's no such music.

### The look and the sound

A cycle that's too wide for the window folds, at the same beats in every cycle, and is still one numbered row. Its lines aren't stretched, so a beat is as wide on one as on another. A note is at least as wide as its label and its lyric, and its beat widens to match in every cycle. That width is a guess from the letters. If the words still don't fit, the beat folds, and a word wider than its beat wraps.

Pitches are equal-tempered, with no gamakas, or ornaments. A raga has no separate way up and down.

### Saving

A reloaded browser tab comes back to its own sheet. A new tab, or one whose sheet has gone, opens the last that any tab opened.

A sheet is damaged if it can't be read, if it has a field that the page has never written, at any depth, or if its raga leaves out sa, or a swara twice. An absent field keeps its default, but `null` for one of a sheet's fields is damage, and so is an unknown field around the sheets. **Open** refuses a damaged file.

If the save is damaged, every sheet that can be read is still listed, and the samples stand in only if none can. At each visit, a notice offers the rest of the save as a download, until you dismiss it, which discards that text. Sheets that an earlier version of the page hid are added to the end of the list.

## Limits

- The Closing tab offers longer gaps only if adding 12 pulses or fewer to each would leave no wait.
- A report can advise a start that `begin:` can't read, such as beat 4 + 7/12. Leave `begin:` out to begin there.
- Of two browser tabs' changes to one field, the later wins, even from a tab that was frozen and missed the other's save.
- A tab whose save failed for lack of room doesn't save again once another tab has saved, even after room is made. It goes on saying so, and the other tab's work is safe.
- A browser that's killed can lose its last minute of saves, with no notice.
- A sheet that an earlier version saved blank isn't brought back. Its music may be under the storage key `sheets.replaced`, which the page doesn't offer.
- Deleting a sheet asks nothing. It's final after ten seconds, or sooner if the page is reloaded.
- The Closing tab's fields lose their undo when you look at another tool.
- From cycle 100 on, a row's number loses its first digit, on the screen and in print. From 10 on, it can lose part of it.
- In high contrast, with forced colours, the octave dots, a wait's hatching and a landing's pennant can't be seen.
- In a long tala, the fixed beat numbers can cover the line that's being played, as at 29 beats in a laptop's window, or all of the music, as at 128.
- Any change during **Play** disturbs its time. Dragging the tempo nearly stops it, and a held note isn't taken up again after **Drone** is switched.
- **Play** scrolls to the cycle and not the note, so on a phone the note that's sounding can be out of view.
- Sheets of many thousand notes are slow.

## What's proved

The claims in site/src/rules/ prove these for every sheet, as it was read. They're about the page's answers, and only the last promises that it reaches one.

- **Note lengths are exact.** Each note, comma and rest lasts one pulse of the latest nadai, halved for each open bracket up to three, and begins where the one before ends. No comma, rest or bracket among the swaras is lost or made up, and lyrics never change the music.
- **Every complete row holds exactly one cycle.** The rows are the cycles in order, cut into angas. Each beat has what's played then, with its octaves, speeds and lyrics, and no music is left off the end.
- **Closings never drop, overlap or reorder the music.** Each stands where the rules say, and plays any wait, its three phrases and their gaps, and the tab's notes on landing. A line starts from the music's nadai and doesn't change it, and the music goes on exactly where its third phrase stops, even after a miss.
- **A closing lands if the page chooses its start.** No closing begins before the music above it ends, or waits a whole cycle.
- **A closing is left off only for a reason above.** It then takes no time, and its line gets a problem.
- **A miss is reported exactly.** A report says that a closing lands just if it does. Otherwise it says which way it misses the nearest landing, by how many pulses, and where to begin instead, and its line gets a problem in the same words.
- **A wait is given exactly,** in its label and in the report on a closing that lands. Waits and misses are counted in the music's nadai, and a whole number of pulses lasts as long as that many commas.
- **A cut that's offered leaves no wait,** and never reaches back into an earlier closing. The report gives its exact length and the new start.
- **Longer gaps that are offered land the closing with no wait.** They change only the gap and the choice of where to begin.
- **A mistake that's found in a closing keeps its report from being green.** The tab's report has a warning, unless its phrase is blank. A line's is green just if it lands with no such mistake, and goes with the row where it ends.
- **Changing the home pitch never alters the written syllables,** or anything else in the sheet. Every note moves by the same interval.
- **The melody has every note of the sheet and no other,** at its time and pitch, held through its commas.
- **A note's Western name is a name of the pitch that's played.** Its letter is as far above sa's as the swara is above sa, and every scale rises from sa to ni.
- **Changing, opening or deleting one sheet leaves the others,** and any unread text from a damaged save.
- **Reading the notation never crashes or goes on forever.**

## What's only tested

Everything else is only tested. The first five of these are rules that must always hold.

- Intact saves and files from older versions still open. Damage to one sheet never costs another, and damage to a field's name never loses work unannounced.
- Undo never gives text that you didn't have.
- A bar or comma between a syllable and its hyphen never moves a syllable to another note.
- Every heading is on the sheet exactly once.
- No label, lyric or report is printed over another.
- What you type is understood as the rules say: which notes a word spells, the number after `nadai`, which note each syllable goes under, which lines are closings and what their parts say, and what counts as a mistake or a bar that's out.
- The rest of a report is right: its other words, the sum under the wheel, the fields that it names, and when it offers a cut. Write lists every miss and reason, in order and on the right line.
- Later bars and headings move along with a closing, and a longer gap keeps its own notes. Commas mend a closing, which is tried in one nadai with no brackets.
- A row has the right heading, widths, labels for phrases and nadais, and marks on swaras outside the raga.
- Each pitch is the right one for the raga, and its name is written out correctly. The claps, the drone and the MIDI file are right too.
- The page draws, prints, plays and saves the answers, and each field and button does its job.

Outside the reader, an index or a sum that isn't proved safe is checked as the page runs.

The tests compare the rules with plain models and with examples worked out by hand, damage saves at every byte, and read back and measure sheets in Chromium. They check which frequencies are asked for and when, but not how they sound, or how Tamil looks.

## The code

site/src/rules/ has no vars or views. A sheet goes through it in this order:

1. `notation` reads the text into the steps of `step`, with `tokens` for the swaras, `lyrics` for the words, and `closing_line` and `label` for a closing's line.
2. A line, or the tab's closing in `closing`, is read by `closing_fields` into a `plan`, which has its notes and its mistakes.
3. `ending` has each reason to leave a closing off, in order. If there's none, `placement` and `landing` find where it goes.
4. `score` sets steps in time, `sections` puts each line's closing in its place, and `sheet` adds the tab's and has `bars` checked.
5. `verdict` and `report` say how each closing went. `layout` cuts the rows, `engraving` decides what's drawn, and `performance` and `midi` what's heard.

`shelf` has the formats of the save and of a sheet's file. `damage` tells whether one is intact, `salvage` finds the sheets in a damaged save, and `own_choices` remembers one's own tala and scale. After changing a type that's saved, run `stet accept`.

In site/src/, `library`, `player` and `speaker` hold the state, and views/ draws it. A view changes which sheet is open only through `switching`, which stops the music first. Tests are beside the code that they try, and share helpers.tests.

`meaning`, `numerals` and `depiction` are never built. They tell the claims what the notation means, how a number reads and what a row has to show. Like the other spec functions and the tests' plain models, they're copies on purpose, so keep each apart from the code that it checks.

The page uses Stet's look, icons, tabs, menus, toasts, tooltips, shortcuts, list keys, file button, code field and divider. It leaves these parts:

- extra/panes, apart from its divider, since the two sides have to stack on a phone and give way to the sheet alone on paper.
- extra/data_table, since neither the sheet nor the seven swaras of a scale can be sorted or filtered.
- extra/sortable, since an anga is only a number, and it's as quick to change two as to swap them.
- extra/undo, since the fields have the browser's own undo, within the limits above, and a deleted sheet has a toast's.
- widgets/combobox, since a select shows the ragas in their numbered order, and finds one by its first letters.
