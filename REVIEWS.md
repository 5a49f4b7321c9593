# Reviews

## 2027-01-09, at 97a4d87

The released page was driven in Chromium. The tala is Adi unless it says otherwise.

**Tried, and found right:** 200 random sheets with 521 closing lines, in mixed talas, nadais and speeds, against a separate model in exact fractions. Every report and wait label agreed, as did the 50 MIDI files that were saved, and no words overlapped at three widths. Also the Closing tab's choices and buttons, Western names from four home pitches, the times of played notes, Tamil typed through an input method, six deletions and two undos, files that are cut short or opened twice, paged A4 print, and a sheet of 4,200 notes with 40 closings, which opens in about a second. Nothing was listened to.

### Bugs, worst first

1. **Damage to a field's name empties a sheet, with no notice.**
   - Input: on a first visit, open "Vara Veena", so that the samples are saved. In local storage, under `sheets`, change the first `"notation"` to `"notatiom"`. Reload, and open "Morning on the Marina".
   - Right: the notice that some work couldn't be read, with that music in its download. README.md promises this for a damaged save.
   - Seen: the sheet has no music, and there's no notice, then or after a reload. Opening the sheet has saved it blank. The music is left only under the storage key `sheets.replaced`, which the page never offers. In the same way, `"tbla"` silently turns Misra Chapu into Adi, and `"phrasd"` drops the tab's closing. **Open** takes a file with `"notatiom"` as a blank sheet, and says nothing.

2. **A hyphen after a bar or a comma moves the rest of the lyrics a note late.**
   - Input: `srgm pdns`, and beneath it `> va-ra vī|-nā`, or `> va-ra vī- | -nā`, or `> va,-ra vī-nā`.
   - Right: the four syllables under sa, ri, ga and ma, as for `> va-ra vī-nā`. README.md says that commas and bars are passed over, and gives only `_` as skipping a note.
   - Seen: ma has no syllable, and nā is under pa. With `va,-ra`, the slip begins at ra. No problem is listed.

3. **From cycle 100 on, the rows show the wrong number, on the screen and in print.**
   - Input: Chatusra Eka, and 112 lines of `srgm pdns srgm pdns ||`, at 1440 pixels or printed on A4.
   - Right: 100, 101, 102. The reports name places by these numbers.
   - Seen: 00, 01, 02, with the first digit cut off. On that screen, 10 to 99 lose part of their first digit too. In Adi on the screen, "Begin at cycle 101, beat 4 + ¼" stands beneath a row numbered 01.

4. **A bar after `land:` or `begin:` takes the closing off the sheet.**
   - Input: `srgm srgm srgm`, and then `closing: dpgrs gap: g , land: 1 ||`.
   - Right: a green "Begin at cycle 1, beat 4 + ¼", as for `closing: dpgrs gap: g , ||`. README.md says that bars on a closing's line are passed over.
   - Seen: a red "“land: 1 ||” can't be read", and the closing is left off. So it is with `begin: now ||`.

### For the owner to decide

These may be as intended, but each could mislead or cost you.

- **A mistake in the music leaves the closing below it green.** `srgm srxm srgm` and `closing: dpgrs gap: g ,` give a green "wait of 5 pulses", where the music that was meant leaves 1. Write lists “srxm”, but the sheet has no warning, so a printed part looks right.
- **`gap` without its colon is two more notes.** After `srgm srgm srgm`, `closing: dpgrs gap g ,` plays `dpgrs ga pa ga ,` three times, and is green, with no problem listed.
- **The count of pulses isn't always the commas that mend a closing.**
  - After `srgm srgm srgm`, `closing: dpgrs gap: g , begin: 5` "Overshoots by 3 pulses", and still does with three pulses more or fewer in the music, since its start is fixed.
  - The lines `srgm srgm ,,,,`, `nadai 3` and `closing: nadai 4 srgm srgm` give "Or cut 3 pulses", but it takes all four commas. Deleting three leaves a wait of 23¼ pulses.
- **A report can advise a start that can't be typed.** After `srgm srgm srgm`, `closing: dpgrs gap: g , land: 1+1/3 begin: now` says to begin at beat 4 + 7/12, and `begin: 4 + 7/12` is refused.
- **Some signs in lyrics take a note, which README.md doesn't say.** `> va - ra` skips the second note, and a test expects that. In `> pā- (_ _) du-dē`, each bracket is printed under a note of its own.
- **A tab whose save failed for lack of room doesn't save again once another tab has saved,** even after room is made. It goes on saying that its changes couldn't be saved, and the other tab's work is safe.

## 2027-01-09, second review, at 811dbdf

The released page was driven in Chromium, where the first review didn't look. The code is the same, so that review's bugs still stand.

**Tried, and found right:** 450 random uses of the Tala, Raga and Closing controls, which showed the same when redrawn or reloaded. The Western name, frequency and piano key of 1,512 notes, from all 24 home pitches, matched a separate model. Also Ctrl+Enter from eight places, print from dark mode, blocked storage, a tab that was frozen or reached by Back while another saved, 200 sheets, huge numbers and odd characters in the notation, and a sheet of 10,800 notes, where a key takes about half a second. Nothing was listened to.

### Bugs, worst first

1. **Ctrl+Z with another tool open spoils Write's undo, which then loses or scrambles the music.**
   - Input: open "Vara Veena". In the notation, press Ctrl+A and Backspace. Click **Tala**, and press Ctrl+Z. Go back to **Write**, click in the notation, and press Ctrl+Z.
   - Right: the music comes back, at one Ctrl+Z or the other. README.md says that the fields have the browser's own undo, and it does come back if the first Ctrl+Z is left out.
   - Seen: neither does anything, nor does redo. The sheet stays saved as blank. It's the same with **Closing** open.
   - Input: open a sheet that has `srgm pdns`. In the notation, press End, Backspace twice and Home, and type `ggg`. Click **Tala**, and press Ctrl+Z. Go back to the notation, and press Ctrl+Z until nothing changes.
   - Right: `srgm pdns`, as it is without the Ctrl+Z in Tala.
   - Seen: `gsrgm pnsd`, which was never typed, and is saved.

2. **In high contrast, the sheet has no octave dots.**
   - Input: "Morning on the Marina", or `s. s s' s''`, with forced colours on, as under a Windows contrast theme. I used Chromium's emulation of `forced-colors: active`, light and dark.
   - Right: the dots above and below the swaras, as SPEC.md asks.
   - Seen: none can be seen, so lower, middle and upper sa look the same, on a sheet that otherwise looks complete. The hatching of a wait and the landing's pennant are gone too.

3. **A heading after the last note is dropped if the music ends with its cycle.**
   - Input: in Adi, `srgm` eight times and `||`, and then the line `# Repeat Pallavi`.
   - Right: the heading on the sheet, or a problem that says it's left off. With seven `srgm` and no bar, it's shown as "Repeat Pallavi (from beat 8)".
   - Seen: it's on neither the screen nor the printout, and no problem is listed.

4. **In a long tala, the beat numbers cover the music.**
   - Input: a tala of 8 angas of 16 beats, and two lines of `(srgm pdns)` 128 times, in a window of 1366 by 650. Or 12 angas of 16, with plain `srgm`, at 1024 by 700.
   - Right: the notes can be scrolled into view and clicked. README.md allows 12 angas of 16 beats.
   - Seen: the beat numbers stay fixed over the whole preview, and scrolling brings no note out from under them. In 9 + 2 + 9 + 9, with `(srgm pdns)` on each beat at 1366 by 650, **Play** scrolls the first line of each cycle under them, so it's hidden while it sounds.

### For the owner to decide

- **A heading above a closing line names the start of the wait, and not of the closing.** The lines `srgm srgm srgm srgm`, `# Korvai` and `closing: dpgrs gap: g ,` print "Korvai (from beat 5)" over cycle 1. The closing begins at cycle 2, beat 4 + ¼.
- **A deletion can be final in less than the ten seconds that README.md gives.** Delete asks nothing, and a reload straight after it takes **Undo** away.
- **The Closing tab's fields lose their undo when you look at another tool.** Delete the phrase, click **Write** and then **Closing**, and Ctrl+Z doesn't bring it back.
- **A killed browser loses recent work with no notice,** as README.md's limits say. All 38 notes that were typed in the last 20 seconds were gone.
- **Any change during Play disturbs the time.** Typing in the title for eight seconds at 60 bpm left the music three pulses late. Dragging the tempo nearly stops it, and after **Drone** is switched, a held note isn't taken up again.
- **On a phone, Play follows the cycle and not the note.** In Khanda Ata, with `(srgm pdns)` on each beat at 390 by 750, the sounding note is out of view for about a third of each cycle.
- **In lyrics, only the plain hyphen parts syllables.** With a pasted en dash or non-breaking hyphen, as in `> va–ra`, both go under one note, and no problem is listed.
