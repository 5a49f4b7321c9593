import ./beats { ticks_per_beat }
import ./samples

expect samples.all.all(sheet => sheet.arrange().problems.is_empty())
expect samples.morning.arrange().placement()?.start == 107 * ticks_per_beat / 4
expect samples.closing_to_mend.arrange().placement()?.outcome == some(:short(2 * ticks_per_beat))

expect samples.three_sections.arrange().closings.map(it => it.end)
  == [32, 64, 97].map(it => it * ticks_per_beat / 2)

expect Sheet {}.arrange().ending is none

test "mistakes in the notes and in the bars are listed together, by line" {
  expect Sheet { notation: "s ||\nx\ns |" }.arrange().problems.map(it => it.span.line) == [1, 2, 3]
}
