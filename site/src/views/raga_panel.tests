import test_tabs { css, open_tab }
import ../helpers { choose, open_sheet, saved_sheet }
import ../rules/samples
import ../rules/sheet { Sheet }

with test_tabs

test "the home pitch moves the Western names, and nothing that's written" {
  tab = open_tab("/")
  (typed, drawn) = (tab.value("Notation"), tab.texts(css(".cycle")))
  tab.click("Raga and pitch")
  tab.type("Raga", "Mayamalavagowla (15)")
  expect tab.texts(css("li .western")) == ["C", "D♭", "E", "F", "G", "A♭", "B"]
  tab.type("Home pitch", "D3, 2 kattai")
  expect tab.texts(css("li .western")) == ["D", "E♭", "F♯", "G", "A", "B♭", "C♯"]
  expect tab.texts(css(".paper dd"))[2] == "D3, 2 kattai"

  tab.click("Write")
  expect tab.value("Notation") == typed and tab.texts(css(".cycle")) == drawn
}

test "a note that the raga leaves out is marked, and stays on the sheet" {
  tab = open_tab("/")
  tab.type("Notation", "sa ma da")
  expect tab.texts(css(".outside .sign")) == ["ma", "da"]
  tab.click("Raga and pitch")
  tab.click("Use ma")
  expect tab.texts(css(".outside .sign")) == ["da"]
  expect tab.value("Raga") == "Sankarabharanam without da"
  tab.click("Use ma")
  expect tab.value("Raga") == "Hamsadhwani"
}

test "the swaras can be shown as letters or in Tamil" {
  tab = open_tab("/")
  tab.type("Notation", "ga ni")
  tab.click("Raga and pitch")
  tab.click("S R G")
  expect tab.texts(css(".music .sign")) == ["G", "N"]
  tab.click("Tamil")
  expect tab.texts(css(".music .sign")) == ["க", "நி"]
}

// Nothing in this sheet is as a new one has it, so anything that's reset would show.
test "the home pitch's field saves the home pitch, and nothing else" {
  sheet = Sheet { ..samples.closing_to_mend, script: :letters }
  tab = open_sheet(sheet)
  drawn = tab.texts(css(".cycle, .verdict"))
  tab.click("Raga and pitch")
  for (name, home) in [("C3, 1 kattai", 48), ("B♭3, 6½ kattai", 58), ("B4, 7 kattai", 71)] {
    tab.type("Home pitch", name)
    expect saved_sheet(tab) == Sheet { ..sheet, home }
    expect tab.texts(css(".cycle, .verdict")) == drawn
  }
}

test "the scale lists each swara's kind" {
  tab = open_tab("/")
  tab.click("Raga and pitch")
  tab.type("Raga", "Rasikapriya (72)")
  expect tab.texts(css("li .kind")) == [
    "Shadjam S",
    "Shatsruti Rishabham R3",
    "Antara Gandharam G3",
    "Prati Madhyamam M2",
    "Panchamam P",
    "Shatsruti Dhaivatam D3",
    "Kakali Nishadam N3",
  ]
}

test "my own scale waits in the list while I try a known one, on this sheet alone" {
  tab = open_sheet(Sheet {})
  tab.click("Raga and pitch")
  tab.click("Use ri")
  tab.type("Raga", "Mohanam")
  expect tab.count(css("option", text: "Sankarabharanam without ri")) == 1
  tab.type("Raga", "Sankarabharanam without ri")
  expect saved_sheet(tab).raga == Raga { melakarta: 29, omitted: [:ri] }

  choose(tab, "Vara Veena")
  expect tab.count(css("option", text: "Sankarabharanam without ri")) == 0
}
