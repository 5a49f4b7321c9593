import ./raga { Raga, named }
import ./shelf { Saved }
import ./tala { Tala }

// The latest tala and scale without a name that a sheet has had since it was opened.
pub data OwnChoices { sheet_id: Text = "", tala: Tala? = none, raga: Raga? = none }

// Brings them up to date with the sheet that's open.
pub fn OwnChoices.seeing(self, open: Saved) -> OwnChoices {
  kept = if @sheet_id == open.id { self } else { OwnChoices {} }
  OwnChoices {
    sheet_id: open.id,
    tala: if open.sheet.tala.name() is none { open.sheet.tala } else { kept.tala },
    raga: if named.has(open.sheet.raga) { kept.raga } else { open.sheet.raga },
  }
}
