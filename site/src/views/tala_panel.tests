import test_tabs { css, open_tab }
import ../helpers { beats_of, choose, saved_sheet }

with test_tabs

test "a tala of one's own regroups the same notes" {
  tab = open_tab("/")
  tab.type("Notation", "nadai 1 s r g m p d n s'")
  tab.click("Tala")
  tab.click("Shorten anga 1")
  expect tab.value("Start from") == "Tisra Triputa"
  tab.click("Remove anga 2")
  tab.click("Shorten anga 2")
  tab.click("Add an anga")
  tab.click("Lengthen anga 3")
  tab.click("Lengthen anga 1")
  tab.click("Shorten anga 3")
  expect tab.texts(css(".paper dd"))[1] == "7 beats (4 + 1 + 2)"
  expect tab.texts(css("ol .name")).map(it => it.lower_ascii()) == ["laghu", "anudrutam", "drutam"]
  expect beats_of(tab, 1) == "sa / ri / ga / ma | pa | da / ni"
  expect tab.texts(css(".bead.clap")) == ["1", "5", "6"] and tab.texts(css(".bead.wave")) == ["7"]
}

test "a chapu has claps and no waves" {
  tab = open_tab("/")
  tab.click("Tala")
  tab.type("Start from", "Misra Chapu")
  expect tab.texts(css(".ruler small")) == ["clap", "clap", "clap"]
  tab.click("Claps only, as in chapu")
  expect tab.texts(css(".ruler small")) == ["clap", "clap", "wave", "clap", "wave"]
}

test "a tala can't be emptied" {
  tab = open_tab("/")
  tab.click("Tala")
  tab.type("Start from", "Chatusra Eka")
  for _ in 0..3 { tab.click("Shorten anga 1") }
  expect tab.is_disabled("Shorten anga 1") and tab.is_disabled("Remove anga 1")
}

test "bars that a new tala puts out are counted on the Write tab" {
  tab = open_tab("/")
  tab.type("Notation", "nadai 1 s r g m | p d | n s' ||")
  expect tab.count(css("[role=tab] .badge")) == 0
  tab.click("Tala")
  tab.click("Lengthen anga 3")
  expect tab.texts(css("[role=tab] .badge")) == ["1 problem"]
}

test "the wheel has its first beat at the top, and goes clockwise" {
  tab = open_tab("/")
  tab.click("Tala")
  tab.type("Start from", "Chatusra Eka")
  [top, right, bottom, left] = tab.bounding_boxes(css(".bead")) else panic("Eka has four beats")
  expect top.y < right.y < bottom.y and left.x < top.x < right.x
}

test "my own tala waits in the list while I try known ones, on this sheet alone" {
  tab = open_tab("/")
  tab.click("Tala")
  tab.type("Start from", "Khanda Ata")
  for _ in 0..2 { tab.click("Shorten anga 1") }
  for _ in 0..5 { tab.click("Lengthen anga 4") }
  tab.click("Claps only, as in chapu")
  tab.type("Start from", "Adi")
  tab.type("Start from", "Khanda Ata")
  expect tab.count(css("option", text: "Your own tala")) == 1
  tab.type("Start from", "Your own tala")
  expect saved_sheet(tab).tala == Tala { angas: [3, 5, 2, 7], is_chapu: true }

  choose(tab, "Vara Veena")
  expect tab.count(css("option", text: "Your own tala")) == 0
}
