import test_tabs { css, open_tab }
import ../helpers { beats_of, in_cycle }

with test_tabs

test "the first screen lines the sample up by beat" {
  tab = open_tab("/")
  expect tab.texts(css(".paper dd")) == ["Hamsadhwani", "Adi (4 + 2 + 2)", "C4, 1 kattai", "72"]
  expect beats_of(tab, 1)
    == "ga , , ri / sa , ni , / pa , ni sa / ri , , , | ga , pa , / ni , pa , | ga pa ga ri , / sa , , ,"
  expect beats_of(tab, 3)
    == "ga pa ni / sa , ni / ri sa ni / pa , , | ri ga pa / ni , pa | ga pa ni / sa , ri"
  expect tab.texts(css(".paper h2")) == ["Pallavi", "Chittaswaram"]
}

test "dots, speed lines and lyrics are on the notes that they were typed for" {
  tab = open_tab("/")
  expect tab.texts(in_cycle(1, ".cell:has(.below i) .sign")) == ["ni", "pa", "ni"]
  expect tab.texts(in_cycle(3, ".cell:has(.above i) .sign")) == ["sa", "ri", "sa", "sa", "ri"]
  expect tab.texts(in_cycle(2, ".cell:has(.lines i) .sign")) == ["sa", "ni", "pa", "ga"]
  expect tab.texts(in_cycle(1, ".cell:has(.below i) .lyric")) == ["li", "va-", "ru-"]
}

test "a note has a dot for each octave from home" {
  tab = open_tab("/")
  tab.type("Notation", "s'' s' s s. s..")
  ids = [0, 1, 2, 3, 4]
  expect ids.map(id => tab.count(css(".cell:has(#note-{id}) .above i"))) == [2, 1, 0, 0, 0]
  expect ids.map(id => tab.count(css(".cell:has(#note-{id}) .below i"))) == [0, 0, 0, 1, 2]
}
