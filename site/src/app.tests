import test_tabs { css, open_tab }
import ./helpers { drawn_awnings, drawn_lead }

with test_tabs

test "a first visit shows a market that has already made way" {
  tab = open_tab("/")
  expect drawn_lead(tab)[..4] == ["E5@0+3", "D5@3+1", "C5@4+2", "G4@6+2"]
  expect drawn_awnings(tab, 0)[..2] == ["E4@0×0.75", "C4@0"]
}
