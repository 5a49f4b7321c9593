import test_tabs { css, open_tab }
import ../helpers { beats_of, count_green, in_cycle }

with test_tabs

test "the sheet follows what's typed" {
  tab = open_tab("/")
  tab.type("Title", "Sarali")
  tab.type("Notation", "nadai 1\nsa ri ga ma pa da ni sa'\n(sa' (ni ((da)))) _")
  expect tab.texts(css("h1")) == ["Sarali"]
  expect beats_of(tab, 1) == "sa / ri / ga / ma | pa / da | ni / sa"
  expect beats_of(tab, 2).starts_with("sa ni da – / ‿")
  lines = [1, 2, 3, 4].map(nth => tab.count(in_cycle(2, ".beat .cell:nth-child({nth}) .lines i")))
  expect lines == [1, 2, 3, 0]
}

test "a mistake is named, and the rest is still shown" {
  tab = open_tab("/")
  tab.type("Notation", "sa ri\nga xa ma pa |")
  expect tab.texts(css(".problems li")) == [
    "Line 2: “xa” isn't a swara, so it's left out.",
    "Line 2: This | comes 1¼ beats after the anga ends.",
  ]
  expect beats_of(tab, 1).starts_with("sa ri ga ma / pa /")

  tab.click(css(".problems li:first-child button"))
  expect tab.is_focused("Notation")
  tab.type("Notation", "sa ri")
  expect tab.count(css(".problems li")) == 0
}

test "a flood of mistakes is cut short" {
  tab = open_tab("/")
  tab.type("Notation", "x ".repeat(8))
  expect tab.count(css(".problems button")) == 5 and tab.is_visible("And 3 more.")
}

test "clicking a problem puts the caret just after it" {
  tab = open_tab("/")
  tab.type("Notation", "# kā\nஸ pax ri")
  tab.click(css(".problems button"))
  tab.press("backspace")
  expect tab.value("Notation") == "# kā\nஸ pa ri"
}

test "a mistake is marked where it was typed" {
  tab = open_tab("/")
  tab.type("Notation", "sa ri ga\nஸ xa ma")
  expect tab.texts(css(".editor .is-marked")) == ["xa"]
}

test "the help's closing line can be typed as it stands" {
  tab = open_tab("/")
  help = tab.texts(css(".signs dt")).filter(it => it.contains(":"))
  expect help == ["closing: dpgrs", "gap: g ,", "land: 1+1/2", "begin: now"]
  tab.type("Notation", "{"s".repeat(15)}\n{help.join(" ")}")
  expect tab.count(css(".problems li")) == 0 and count_green(tab, within: ".cycle") == 1
}
