import json
import test_tabs { BrowserTab, css, open_blank_tab, open_tab, role }
import ./helpers { choose, listed, store_sheet }

with test_tabs

const one = Saved { id: "1", sheet: Sheet { title: "One", notation: "sa ri", home: 50 } }
const two = Saved { id: "2", sheet: Sheet { title: "Two", notation: "ga ma pa", tempo: 99 } }
const three = Saved { id: "3", sheet: Sheet { title: "Three", notation: "da ni", script: :tamil } }

const last_sample = "Three sections, three closings"

const sample_names: List<Text> = [
  "Morning on the Marina",
  "Vara Veena",
  "A closing to mend",
  last_sample,
]

// A save as the page's first version wrote it, but with the text of one sheet damaged.
fn save_with(victim: Saved, damage: fn(Str) -> Text) -> Text {
  items = [one, two, three].map(saved => {
    text = json.fill(`{"id":?,"sheet":?}`, saved.id, saved.sheet)
    if saved == victim { damage(text) } else { text }
  })

  `{"sheets":[` + items.join(",") + `],"last_opened":"1"}`
}

fn damaged_save() -> Text {
  save_with(two, it => it.replace(`"tempo":99`, `"tempo":999`))
}

fn open_save(text: Str) -> BrowserTab {
  tab = open_blank_tab()
  tab.store(:local, "sheets", text)
  tab.visit("/")
  tab
}

fn has_notice(tab: BrowserTab) -> Bool { tab.is_visible("Some saved work couldn't be read.") }

fn download_unread(tab: BrowserTab) -> Text {
  tab.click("Download the unread text")
  tab.downloads().last()?.text() else panic("nothing was downloaded")
}

test "a damaged sheet hides no other, and is offered until it's dismissed" {
  tab = open_save(damaged_save())
  expect listed(tab) == ["One", "Three"] and has_notice(tab)

  tab.type("Title", "Dawn")
  tab.reload()
  expect listed(tab) == ["Dawn", "Three"] and has_notice(tab)
  expect download_unread(tab).contains("ga ma pa")
  expect json.decode<Shelf>(tab.stored(:local, "sheets") else "").sheets
    == [Saved { ..one, sheet: Sheet { ..one.sheet, title: "Dawn" } }, three]

  tab.click("Dismiss")
  expect not has_notice(tab)
  tab.reload()
  expect listed(tab) == ["Dawn", "Three"] and not has_notice(tab)
}

test "a sheet with a misspelled field is set aside, with its music" {
  set_time_limit(120s)
  (good, bad) = each(
    (`"notation"`, `"notatiom"`),
    (`"tala"`, `"tbla"`),
    (`"phrase"`, `"phrasd"`),
    (`"target":{"beat":1,"offset"`, `"target":{"beat":1,"ofset"`),
  )

  tab = open_save(save_with(two, it => it.replace(good, bad)))
  expect listed(tab) == ["One", "Three"] and has_notice(tab)
  tab.type("Title", "Dawn")
  tab.reload()
  expect has_notice(tab) and download_unread(tab).contains("ga ma pa")
  expect json.decode<Shelf>(tab.stored(:local, "sheets") else "").sheets
    == [Saved { ..one, sheet: Sheet { ..one.sheet, title: "Dawn" } }, three]
}

test "an unknown field beside the sheets hides none of them, and gets the notice" {
  tab = open_save(save_with(two, it => it).replace(`{"sheets"`, `{"version":1,"sheets"`))
  expect listed(tab) == ["One", "Two", "Three"] and has_notice(tab)
}

test "the samples stand in, with the notice, if no sheet can be read" {
  text = each(`{"sheets":[`, `{"sheets":[],"last_opened":""}`, "")
  tab = open_save(text)
  expect listed(tab) == sample_names and has_notice(tab)
  expect tab.texts(css("h1")) == ["Morning on the Marina"]
  tab.type("Title", "Dawn")
  tab.reload()
  expect has_notice(tab) and download_unread(tab) == text
}

// Some of these leave the save as JSON, and some don't.
const damages: List<(Text, Text)> = [
  (`"angas":[4,2,2]`, `"angas":[]`),
  (`"entry":"calculated"`, `"entry":7`),
  (`"id":`, `"di":`),
  (`"title":"`, `"title":`),
  (`"raga":{`, `"raga":{{`),
  (`"tala":{`, `"tala":]}`),
]

test "damage to one sheet never costs another, wherever it is and whatever is saved next" {
  set_time_limit(120s)
  victim = each(one, two, three)
  others = [one, two, three].filter(it => it != victim)
  tab = open_save("")
  for (good, bad) in damages {
    tab.store(:local, "sheets", save_with(victim, it => it.replace(good, bad)))
    tab.click("Sheets")
    expect tab.texts(role(:menuitemradio)) == others.map(it => it.sheet.title)
    tab.click(role(:menuitemradio, others[1].sheet.title))
    expect json.decode<Shelf>(tab.stored(:local, "sheets") else "").sheets == others
    expect download_unread(tab).contains(victim.sheet.notation)
  }
}

test "a second damage adds to the unread text, even in a tab that missed it and dismisses the first" {
  tab = open_save(damaged_save())
  tab.type("Title", "Dawn")
  again = (tab.stored(:local, "sheets") else "").replace(`"tamil"`, `"greek"`)
  tab.store(:local, "sheets", again, is_heard: false)
  tab.click("Dismiss")
  expect listed(tab) == ["Dawn"]
  text = download_unread(tab)
  expect text.contains("ga ma pa") and text.contains("da ni")
}

test "sheets that an earlier version of the page hid are brought back, once" {
  tab = open_blank_tab()
  store_sheet(tab, one.sheet)
  tab.store(:local, "sheets.unread", damaged_save())
  tab.visit("/")
  expect listed(tab) == sample_names + ["One", "Three"]
  expect download_unread(tab).contains("ga ma pa")

  tab.click("Dismiss")
  choose(tab, "Three")
  choose(tab, "Delete this sheet")
  tab.reload()
  expect listed(tab) == sample_names + ["One"] and not has_notice(tab)
}

test "the hidden sheets' text is kept until they've been saved" {
  tab = open_blank_tab()
  tab.store(:local, "sheets.unread", damaged_save())
  tab.set_storage_full(true)
  tab.visit("/")
  expect listed(tab) == sample_names + ["One", "Three"]
  expect tab.stored(:local, "sheets.unread") == damaged_save()
}

test "a sheet whose id is damaged into another's is still a sheet of its own" {
  tab = open_save(save_with(two, it => it.replace(`"id":"2"`, `"id":"1"`)))
  choose(tab, "Delete this sheet")
  expect listed(tab) == ["Two", "Three"]
}

fn title(tab: BrowserTab) -> Text { tab.value("Title") }

test "a reloaded tab comes back to its own sheet, and a new one to the last that was opened" {
  (first, second) = (open_tab("/"), open_tab("/"))
  choose(first, "Vara Veena")
  choose(second, "A closing to mend")
  first.reload()
  expect title(first) == "Vara Veena"
  expect title(open_tab("/")) == "A closing to mend"
}

type Arrival = first_visit | last_opened | duplicated | undeleted | standing_in

test "a reload keeps a tab's sheet, however the tab came by it" {
  set_time_limit(120s)
  (other, arrival) = (open_tab("/"), each(Arrival.all))
  if arrival is not :first_visit { choose(other, "Vara Veena") }
  tab = open_tab("/")
  match arrival {
    :first_visit | :last_opened => {}
    :duplicated => choose(tab, "Duplicate this sheet")
    :undeleted => {
      choose(tab, "Delete this sheet")
      tab.click("Undo")
    }
    :standing_in => choose(other, "Delete this sheet")
  }

  before = title(tab)
  choose(other, "A closing to mend")
  tab.reload()
  expect title(tab) == before
}

// Gives the tab another's save without telling it, as when both save at the same moment.
fn miss_save_from(tab: BrowserTab, other: BrowserTab) {
  tab.store(:local, "sheets", other.stored(:local, "sheets"), is_heard: false)
}

test "a tab whose sheet has been deleted while it was away opens the last that was opened" {
  (tab, other) = (open_tab("/"), open_tab("/", browser: "other"))
  choose(other, "Delete this sheet")
  choose(other, "A closing to mend")
  miss_save_from(tab, other)
  tab.reload()
  expect title(tab) == "A closing to mend"
}

test "two tabs working in turn lose nothing of each other's" {
  (first, second) = (open_tab("/"), open_tab("/"))
  first.type("Notation", "sa ri")
  expect second.value("Notation") == "sa ri"
  choose(second, "Vara Veena")
  second.type("Title", "Geetham")
  first.type("Title", "Dawn")
  expect listed(second) == ["Dawn", "Geetham", "A closing to mend", last_sample]

  // The field has to follow when the sheet is deleted under it, or it would overwrite the next one.
  choose(first, "Geetham")
  choose(first, "Delete this sheet")
  expect second.value("Title") == "Dawn" and second.value("Notation") == "sa ri"
}

test "typing keeps what another tab saved at the same moment, in another sheet" {
  (first, second) = (open_tab("/"), open_tab("/", browser: "other"))
  choose(second, "Vara Veena")
  second.type("Title", "Geetham")
  miss_save_from(first, second)
  first.type("Title", "Dawn")
  expect listed(first) == ["Dawn", "Geetham", "A closing to mend", last_sample]
}

test "typing keeps what another tab saved at the same moment, in the same sheet" {
  (first, second) = (open_tab("/"), open_tab("/", browser: "other"))
  second.type("Notation", "sa ri")
  miss_save_from(first, second)
  first.type("Title", "Dawn")
  first.reload()
  expect first.value("Title") == "Dawn" and first.value("Notation") == "sa ri"
}

test "typing in a sheet that another tab has just deleted brings it back, and harms no other" {
  (first, second) = (open_tab("/"), open_tab("/", browser: "other"))
  choose(second, "Delete this sheet")
  miss_save_from(first, second)
  first.type("Title", "Dawn")
  expect listed(first) == ["Vara Veena", "A closing to mend", last_sample, "Dawn"]
  expect first.texts(css("h1")) == ["Dawn"]
}

test "undoing a deletion brings back the newest save, even one that this tab missed" {
  (first, second) = (open_tab("/"), open_tab("/", browser: "other"))
  second.type("Notation", "sa ri")
  miss_save_from(first, second)
  choose(first, "Delete this sheet")
  first.click("Undo")
  expect first.value("Notation") == "sa ri"
}

test "work goes on when the browser's storage is full" {
  tab = open_tab("/")
  tab.set_storage_full(true)
  tab.type("Notation", "sa pa")
  expect tab.texts(css(".music .sign")) == ["sa", "pa"]
  tab.type("Title", "Dawn")
  expect tab.texts(css("h1, .music .sign")) == ["Dawn", "sa", "pa"]
}

test "the browser asks before leaving, just when there's work that couldn't be saved" {
  (tab, is_full) = (open_tab("/"), each(true, false))
  tab.set_storage_full(is_full)
  tab.type("Notation", "sa pa")
  tab.reload()
  expect tab.browser_messages().has("Leave site?") == is_full
}
