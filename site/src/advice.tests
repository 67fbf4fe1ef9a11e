import test_tabs
import ./geometry { Point }
import ./helpers/games { layout_of, one_snip_from_winning, there }
import ./helpers/reading { advice, shown_count }
import ./helpers/steps { arrange, drag_bead, open_game }

test "the advice says Nearly there at three crossings, and not at four" with test_tabs {
  set_time_limit(120s)
  tab = open_game()
  arrange(tab, layout_of(one_snip_from_winning))
  drag_bead(tab, 0, Point { x: 360, y: 440 })
  expect shown_count(tab) == 4 and advice(tab).starts_with("Drag the beads")
  drag_bead(tab, 0, Point { x: 280, y: 440 })
  expect shown_count(tab) == 3 and advice(tab).starts_with("Nearly there")
}
