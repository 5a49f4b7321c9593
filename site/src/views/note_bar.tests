import test_tabs { BrowserTab, css, open_tab }
import ../helpers { QuietSpeaker }
import ../speaker { Speaker }

with test_tabs, Speaker = QuietSpeaker {}

fn names(tab: BrowserTab) -> List<Text> { tab.texts(css(".note-bar :is(.western, p)")) }

fn heard() -> List<Text> {
  Speaker.pluck.calls.map(call => call.args.frequency.to_fixed(1))
}

test "clicking a note plays it and names it, under the chosen scale and home pitch" {
  tab = open_tab("/")
  tab.type("Notation", "sa ri ni. , (,) ga")
  tab.click("lower ni at cycle 1, beat 1 + ½")
  expect names(tab)
    == ["B3", "lower ni, Kakali Nishadam", "5/8 beat from cycle 1, beat 1 + ½ · 246.9 Hz"]
  expect tab.texts(css(".piano .pressed:not(.black)")) == ["N"]
  expect tab.attribute(css(".piano .pressed rect"), "x") == "84"

  tab.click("Raga and pitch")
  tab.type("Raga", "Kharaharapriya (22)")
  tab.type("Home pitch", "B3, 7 kattai")
  expect names(tab)[..2] == ["A3", "lower ni, Kaisiki Nishadam"]
  tab.click("lower ni at cycle 1, beat 1 + ½")
  expect heard() == ["246.9", "220.0"]
}

test "an awkward name comes with the key that plays it" {
  tab = open_tab("/")
  tab.click("Raga and pitch")
  tab.type("Raga", "Kanakangi (1)")
  tab.click("ga at cycle 1, beat 1")
  expect names(tab)[..2] == ["E♭♭4", "ga, Suddha Gandharam, played as D4"]
}

test "the piano moves to show the farthest notes" {
  tab = open_tab("/")
  tab.type("Notation", "ni'' sa..")
  tab.click("highest ni at cycle 1, beat 1")
  expect tab.texts(css(".piano .pressed")) == ["N"]
  tab.click("lowest sa at cycle 1, beat 1 + ¼")
  expect tab.texts(css(".piano .pressed")) == ["S"]
}

test "the arrow keys go from note to note, over the commas" {
  tab = open_tab("/")
  tab.click("ga at cycle 1, beat 1")
  tab.press("right")
  expect names(tab)[0] == "D4" and tab.is_focused("ri at cycle 1, beat 1 + ¾")
  tab.press("end")
  expect tab.is_focused("sa at cycle 5, beat 1")
  expect heard() == ["329.6", "293.7", "261.6"]
}

test "a note that's edited away is no longer named" {
  tab = open_tab("/")
  tab.click("ri at cycle 1, beat 1 + ¾")
  tab.type("Notation", "pa pa pa pa")
  expect tab.count(css(".note-bar .western")) == 0
}

test "a flat is the black key to the left of its letter" {
  tab = open_tab("/")
  tab.click("Raga and pitch")
  tab.type("Raga", "Kharaharapriya (22)")
  tab.click("ga at cycle 1, beat 1")

  // The piano begins at C3, so E4 is the tenth white key, and its left edge is at 9 × 14.
  expect names(tab)[0] == "E♭4" and tab.attribute(css(".piano .black.pressed text"), "x") == "126"
}

test "the picked note is lit, and one outside the raga is said to be" {
  tab = open_tab("/")
  tab.type("Notation", "ga ma pa")
  tab.click("ma at cycle 1, beat 1 + ¼")
  expect tab.texts(css(".picked .sign")) == ["ma"]
  expect names(tab)[..2] == ["F4", "ma, Suddha Madhyamam, not in this raga"]
  expect tab.texts(css(".piano text")).sorted().join("") == "GGGNNNPPPRRRSSS"
}
