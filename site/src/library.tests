import json
import test_tabs { BrowserTab, open_blank_tab }
import ./helpers { listed }

with test_tabs

const one = Saved { id: "1", sheet: Sheet { title: "One", notation: "sa ri", home: 50 } }
const two = Saved { id: "2", sheet: Sheet { title: "Two", notation: "ga ma pa", tempo: 99 } }
const three = Saved { id: "3", sheet: Sheet { title: "Three", notation: "da ni", script: :tamil } }
const sample_names: List<Text> = ["Morning on the Marina", "Vara Veena", "A closing to mend"]

// A save as the page's first version wrote it, but with a tempo of 999 in Two.
fn damaged_save() -> Text {
  items = [one, two, three].map(it => json.fill(`{"id":?,"sheet":?}`, it.id, it.sheet)).join(",")
  (`{"sheets":[` + items + `],"last_opened":"1"}`).replace(`"tempo":99`, `"tempo":999`)
}

fn open_save(text: Str) -> BrowserTab {
  tab = open_blank_tab()
  tab.store(:local, "sheets", text)
  tab.visit("/")
  tab
}

fn has_notice(tab: BrowserTab) -> Bool { tab.is_visible("Some saved work couldn't be read.") }

fn download_unread(tab: BrowserTab) -> Text {
  tab.click("Download the unread text")
  tab.downloads().last()?.text() else panic("nothing was downloaded")
}

test "a damaged sheet hides no other, and is offered until it's dismissed" {
  tab = open_save(damaged_save())
  expect listed(tab) == ["One", "Three"] and has_notice(tab)

  tab.type("Title", "Dawn")
  tab.reload()
  expect listed(tab) == ["Dawn", "Three"] and has_notice(tab)
  expect download_unread(tab).contains("ga ma pa")
  expect json.decode<Shelf>(tab.stored(:local, "sheets") else "").sheets
    == [Saved { ..one, sheet: Sheet { ..one.sheet, title: "Dawn" } }, three]

  tab.click("Dismiss")
  expect not has_notice(tab)
  tab.reload()
  expect listed(tab) == ["Dawn", "Three"] and not has_notice(tab)
}

test "the samples stand in, with the notice, if no sheet can be read" {
  text = each(`{"sheets":[`, `{"sheets":[],"last_opened":""}`, "")
  tab = open_save(text)
  expect listed(tab) == sample_names and has_notice(tab)
  tab.type("Title", "Dawn")
  tab.reload()
  expect has_notice(tab) and download_unread(tab) == text
}
