import test_tabs { BrowserTab, css, open_tab, wait }
import ../helpers { QuietSpeaker, phrase_field }
import ../speaker { Speaker }

with test_tabs, Speaker = QuietSpeaker {}

// Each note is written as its frequency, its start and its length.
fn heard() -> List<Text> {
  Speaker.pluck.calls.map(call => {
    "{call.args.frequency.to_fixed(0)} {call.args.at.to_fixed(2)} {call.args.seconds.to_fixed(2)}"
  })
}

// A beat lasts for a second, and there's no closing.
fn sheet_of(notation: Str) -> BrowserTab {
  tab = open_tab("/")
  tab.click("Closing")
  tab.type(phrase_field, "")
  tab.click("Write")
  tab.type("Notation", notation)
  tab.type("Tempo", "60")
  tab
}

test "the sheet is played in time, followed, and stops at its end" {
  tab = sheet_of("nadai 1 sa , (ri ga) pa")
  tab.click("Play")
  wait(2.75s)
  expect tab.texts(css(".sounding .sign")) == ["ga"] and tab.texts(css(".count.now b")) == ["3"]
  wait(2s)
  expect heard() == ["262 0.00 2.00", "294 2.00 0.50", "330 2.50 0.50", "392 3.00 1.00"]
  expect Speaker.tap.calls.map(call => call.args.gesture) == [:clap, :finger, :finger, :finger]
  expect Speaker.drone.calls.size == 4
  expect tab.is_visible("Play") and tab.count(css(".sounding")) == 0
}

test "stopping silences what was waiting, and plays no more" {
  tab = sheet_of("nadai 1 s s s s s s s s")
  tab.click("Claps")
  tab.click("Drone")
  tab.press_in("Notation", "control+enter")
  wait(500ms)
  (resets, notes) = (Speaker.reset.calls.size, heard().size)
  tab.click("Stop")
  wait(3s)
  expect Speaker.reset.calls.size == resets + 1 and heard().size == notes and notes > 0
  expect Speaker.tap.calls.is_empty() and Speaker.drone.calls.is_empty()
  expect tab.value("Notation") == "nadai 1 s s s s s s s s"
}

test "a change while playing is heard from where the music has got to" {
  tab = sheet_of("nadai 1 s s s p")
  tab.click("Raga and pitch")
  tab.click("Play")
  wait(2.5s)
  before = heard().size
  tab.type("Home pitch", "D4, 2 kattai")
  wait(2s)
  expect heard()[before..].map(note => note.first_bytes(3)) == ["440"]
}

test "playing can begin at a picked note, and picking another stops it" {
  tab = sheet_of("nadai 1 s r g")
  tab.click("ri at cycle 1, beat 2")
  tab.click("Play from here")
  wait(500ms)
  expect heard()[1..] == ["294 0.00 1.00", "330 1.00 1.00"]
  tab.click("sa at cycle 1, beat 1")
  expect tab.is_visible("Play")
}

test "the closing can be heard from the top of its cycle" {
  tab = open_tab("/")
  tab.click("Closing")
  tab.click("Hear it")
  wait(100ms)
  expect tab.texts(css("[aria-label='Cycle 4'] .sounding .sign")) == ["ga"]
}

test "an empty sheet has nothing to play" { expect sheet_of("").is_disabled("Play") }

test "the notes, the claps and the drone all follow the tempo and the home pitch" {
  tab = sheet_of("nadai 1 sa , ri ga")
  tab.type("Tempo", "120")
  tab.click("Raga and pitch")
  tab.type("Home pitch", "A3, 6 kattai")
  tab.click("Play")
  wait(3s)
  expect heard() == ["220 0.00 1.00", "247 1.00 0.50", "277 1.50 0.50"]
  expect Speaker.tap.calls.map(call => call.args.at) == [0.0, 0.5, 1.0, 1.5]
  expect Speaker.drone.calls.map(
    call => "{call.args.frequency.to_fixed(0)} {call.args.at.to_fixed(2)}"
  ) == ["165 0.00", "220 1.00"]
}

test "the piano and the wheel's hand follow the music" {
  tab = sheet_of("nadai 1 sa ri ga pa")
  tab.click("Tala")
  tab.click("Play")
  wait(2.5s)
  expect tab.texts(css(".piano .pressed")) == ["G"]

  // Adi's third beat is from 90° to 135°.
  turn = tab.attribute(css(".wheel .hand"), "transform") else ""
  expect 90.0 < (turn.replace("rotate(", "").replace(")", "").to_float() else 0.0) < 135.0
}

test "the keyboard is shown the same hints as the mouse" {
  tab = open_tab("/")
  tab.click("ga at cycle 1, beat 1")
  (button, hint) =
    each(("Play", "Ctrl+Enter, or ⌘ Enter on a Mac"), ("Play from here", "Play from here"))
  tab.press_in(button, "shift+tab")
  tab.press("tab")
  wait(1s)
  expect tab.texts(css("[role=tooltip]")) == [hint]
}
