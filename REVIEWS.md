# Reviews

## 2027-01-09, at 97a4d87

The released page was driven in Chromium. The tala is Adi unless it says otherwise.

**Tried, and found right:** 200 random sheets with 521 closing lines, in mixed talas, nadais and speeds, against a separate model in exact fractions. Every report and wait label agreed, as did the 50 MIDI files that were saved, and no words overlapped at three widths. Also the Closing tab's choices and buttons, Western names from four home pitches, the times of played notes, Tamil typed through an input method, six deletions and two undos, files that are cut short or opened twice, paged A4 print, and a sheet of 4,200 notes with 40 closings, which opens in about a second. Nothing was listened to.

### Bugs, worst first

1. **Damage to a field's name empties a sheet, with no notice.**
   - Input: on a first visit, open "Vara Veena", so that the samples are saved. In local storage, under `sheets`, change the first `"notation"` to `"notatiom"`. Reload, and open "Morning on the Marina".
   - Right: the notice that some work couldn't be read, with that music in its download. README.md promises this for a damaged save.
   - Seen: the sheet has no music, and there's no notice, then or after a reload. Opening the sheet has saved it blank. The music is left only under the storage key `sheets.replaced`, which the page never offers. In the same way, `"tbla"` silently turns Misra Chapu into Adi, and `"phrasd"` drops the tab's closing. **Open** takes a file with `"notatiom"` as a blank sheet, and says nothing.

2. **A hyphen after a bar or a comma moves the rest of the lyrics a note late.**
   - Input: `srgm pdns`, and beneath it `> va-ra vī|-nā`, or `> va-ra vī- | -nā`, or `> va,-ra vī-nā`.
   - Right: the four syllables under sa, ri, ga and ma, as for `> va-ra vī-nā`. README.md says that commas and bars are passed over, and gives only `_` as skipping a note.
   - Seen: ma has no syllable, and nā is under pa. With `va,-ra`, the slip begins at ra. No problem is listed.

3. **From cycle 100 on, the rows show the wrong number, on the screen and in print.**
   - Input: Chatusra Eka, and 112 lines of `srgm pdns srgm pdns ||`, at 1440 pixels or printed on A4.
   - Right: 100, 101, 102. The reports name places by these numbers.
   - Seen: 00, 01, 02, with the first digit cut off. On that screen, 10 to 99 lose part of their first digit too. In Adi on the screen, "Begin at cycle 101, beat 4 + ¼" stands beneath a row numbered 01.

4. **A bar after `land:` or `begin:` takes the closing off the sheet.**
   - Input: `srgm srgm srgm`, and then `closing: dpgrs gap: g , land: 1 ||`.
   - Right: a green "Begin at cycle 1, beat 4 + ¼", as for `closing: dpgrs gap: g , ||`. README.md says that bars on a closing's line are passed over.
   - Seen: a red "“land: 1 ||” can't be read", and the closing is left off. So it is with `begin: now ||`.

### For the owner to decide

These may be as intended, but each could mislead or cost you.

- **A mistake in the music leaves the closing below it green.** `srgm srxm srgm` and `closing: dpgrs gap: g ,` give a green "wait of 5 pulses", where the music that was meant leaves 1. Write lists “srxm”, but the sheet has no warning, so a printed part looks right.
- **`gap` without its colon is two more notes.** After `srgm srgm srgm`, `closing: dpgrs gap g ,` plays `dpgrs ga pa ga ,` three times, and is green, with no problem listed.
- **The count of pulses isn't always the commas that mend a closing.**
  - After `srgm srgm srgm`, `closing: dpgrs gap: g , begin: 5` "Overshoots by 3 pulses", and still does with three pulses more or fewer in the music, since its start is fixed.
  - The lines `srgm srgm ,,,,`, `nadai 3` and `closing: nadai 4 srgm srgm` give "Or cut 3 pulses", but it takes all four commas. Deleting three leaves a wait of 23¼ pulses.
- **A report can advise a start that can't be typed.** After `srgm srgm srgm`, `closing: dpgrs gap: g , land: 1+1/3 begin: now` says to begin at beat 4 + 7/12, and `begin: 4 + 7/12` is refused.
- **Some signs in lyrics take a note, which README.md doesn't say.** `> va - ra` skips the second note, and a test expects that. In `> pā- (_ _) du-dē`, each bracket is printed under a note of its own.
- **A tab whose save failed for lack of room doesn't save again once another tab has saved,** even after room is made. It goes on saying that its changes couldn't be saved, and the other tab's work is safe.
