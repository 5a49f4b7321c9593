import ../helpers { misspellings }
import ./raga { named }
import ./swara { Swara }

// The middle sheet is the one to damage. Their texts look as much like JSON as they can.
const before = Saved { id: "1", sheet: Sheet { title: `{"id":"1"} \`, notation: "ஸ }\n\{" } }
const victim = Saved { id: "2", sheet: Sheet { title: "Two", notation: "ga ma" } }
const after = Saved { id: "3", sheet: Sheet { title: `"`, notation: json.encode(victim) } }
const whole = Shelf { sheets: [before, victim, after], last_opened: "3" }

// Reads the whole save, with this text in the place of the victim's.
fn read_with_victim_as(text: Str) -> Shelf {
  (head, some(tail)) = json.encode(whole).cut_text(json.encode(victim)) else panic("it's there")
  Shelf.read(head + text + tail)
}

expect Shelf.read(json.encode(whole)) == whole

test "whichever byte of a sheet is lost or changed, the others are read" {
  text = json.encode(victim)
  for at in 0..text.size {
    for wrong in ["", "\"", "\\", "\{", "}", "[", "]", ",", "9", "\n"] {
      damaged = text[..at] + wrong + text[at + 1..]
      shelf = read_with_victim_as(damaged)
      expect shelf.sheets.first() == before and shelf.sheets.last() == after
      expect shelf.sheets.size == 3 or (shelf.unread else "").contains(damaged)
    }
  }
}

test "whichever of a sheet's names is damaged, that sheet is kept as text, and the others are read" {
  for damaged in misspellings(json.encode(victim)) {
    shelf = read_with_victim_as(damaged)
    expect (damaged, shelf.sheets) == (damaged, [before, after])
    expect (shelf.unread else "").contains(damaged)
  }
}

test "whichever name in a save is damaged, all of its work is listed or kept as text" {
  save = Shelf { sheets: [victim], last_opened: "2", unread: "pa da" }
  for damaged in misspellings(json.encode(save)) {
    shelf = Shelf.read(damaged)
    unread = shelf.unread else ""
    expect (damaged, unread.contains("pa da")) == (damaged, true)
    expect shelf.sheets == [victim] or unread.contains("ga ma")
  }
}

test "a name that's damaged into another doesn't hide either's value" {
  (name, other) = each((`"notation"`, `"title"`), (`"title"`, `"notation"`), (`"gap"`, `"phrase"`))
  damaged = json.encode(victim).replace(name, other)
  shelf = read_with_victim_as(damaged)
  expect shelf.sheets == [before, after] and (shelf.unread else "").contains(damaged)
}

test "a field that's added is damage, even one that the page once had and never saved" {
  damaged = json.encode(victim).replace(`"gap":`, `"setting":"plain","gap":`)
  expect read_with_victim_as(damaged).sheets == [before, after]
}

test "a raga is damaged just if it leaves out sa, or a swara twice" {
  omitted = [each(0..=7), each(0..=7), each(0..=7)].filter_map(at => Swara.all.get(at)?.name)
  text = json.encode(victim).replace(`"omitted":[]`, `"omitted":` + json.encode(omitted))
  shelf = read_with_victim_as(text)
  if omitted.has("sa") or Set.of(omitted).size < omitted.size {
    expect shelf.sheets == [before, after] and (shelf.unread else "").contains(text)
  } else {
    expect json.encode(shelf.sheets[1]) == text and shelf.unread is none
  }
}

test "any sheet that the page can make reads back the same" (
  sheet: Sheet,
  choice: u8,
  ticks: List<(Swara, Bool)>,
) {
  var raga = named[choice % named.size]
  for (swara, is_used) in ticks { raga.set_used(swara, is_used) }
  save = Shelf { ..whole, sheets: [Saved { id: "1", sheet: Sheet { ..sheet, raga } }] }
  expect Shelf.read(json.encode(save)) == save
}

test "a save that's cut short keeps the sheets that are whole, and the rest as text" {
  text = json.encode(whole)
  for size in 0..text.size {
    cut = text.first_bytes(size)
    kept = whole.sheets.filter(it => cut.contains(json.encode(it)))
    var rest: Text = cut
    for saved in kept { rest = rest.replace(json.encode(saved), "") }
    shelf = Shelf.read(cut)
    expect shelf.sheets == (if kept.is_empty() { Shelf().sheets } else { kept })
    expect shelf.unread == rest
  }
}

test "a damaged save still says which sheet was opened last, however it's spaced" {
  shelf = Shelf.read(json.pretty(json.encode(whole).replace(`"title":"Two"`, `"title":2`)))
  expect shelf.sheets == [before, after] and shelf.last_opened == "3"
}
