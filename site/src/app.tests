import test_tabs { css, open_tab }
import ./helpers { choose, count_green, in_cycle, reports }

with test_tabs

const readme: Str = embed "../../README.md"

test "README.md's first piece, typed as it's shown, gets the report that's shown" {
  [_, piece, _, report, ..] = readme.split_text("```\n").list() else panic("it has two blocks")
  tab = open_tab("/")
  choose(tab, "New sheet")
  tab.type("Notation", piece)
  expect reports(tab).join("\n") == report.trim() and count_green(tab, within: "#cycle-1") == 1
  expect tab.count(css(".problems li")) == 0
  expect tab.texts(css(":is(.music, .round-3) .lyric:not(:empty)")).join(" ")
    == "va- ra vī- nā mru- du ta di gi na tom"
  expect tab.is_visible("sa at cycle 2, beat 1")
}

test "every beat is in the same column in every cycle, however full it is" {
  tab = open_tab("/")
  tab.resize(each(1280, 390), 800)
  columns = [1, 2, 3, 4, 5].map(cycle => {
    tab.bounding_boxes(in_cycle(cycle, ".beat")).map(box => box.x.round())
  })

  ruler = tab.bounding_boxes(css(".count")).map(box => box.x.round())
  expect ruler.size == 8 and columns.all(it => it == ruler)
}

test "a wide window has a cycle on one line, with its notes spaced by their lengths" {
  tab = open_tab("/")
  tab.type("Notation", "nadai 2 s (r g)")
  expect Set.of(tab.bounding_boxes(in_cycle(1, ".beat")).map(box => box.y.to_fixed(0))).size == 1
  tab.type("Notation", "nadai 1 (s) ((r g))")
  tab.click("Tala")
  tab.type("Start from", "Chatusra Eka")
  [long, short, _] = tab.bounding_boxes(css(".cell.music")) else panic("three notes were typed")
  expect (long.width - 2.0 * short.width).abs() < 1.0
}

test "every tool fits a phone" {
  tab = open_tab("/")
  tab.resize(360, 740)
  for tool in ["Write", "Tala", "Raga and pitch", "Closing"] {
    tab.click(tool)
    expect not tab.overflows_horizontally(css("html"))
      and not tab.overflows_horizontally(css(".desk"))
  }
}

test "the editor can be widened" {
  tab = open_tab("/")
  before = tab.bounding_box(css(".workbench")).width
  tab.press_in(css(".divider"), "right")
  expect tab.bounding_box(css(".workbench")).width == before + 16.0
}

test "random use breaks nothing" {
  set_time_limit(120s)
  open_tab("/").run_random_steps(120)
}
