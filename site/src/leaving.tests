import test_tabs { BrowserTab, TabStorageArea, open_tab }
import ./geometry { Point }
import ./helpers { arrange, dealt, drag_bead, snip }

with test_tabs

fn asks_at_reload(tab: BrowserTab) -> Bool {
  earlier = tab.browser_messages().size
  tab.reload()
  tab.browser_messages()[earlier..] == ["Leave site?"]
}

test "a reload asks nothing until a worry is typed, a bead is dragged or a thread is snipped" {
  set_time_limit(120s)
  tab = open_tab("/?web=7")
  expect not asks_at_reload(tab)
  tab.click("Start untangling")
  expect not asks_at_reload(tab)

  tab.type("Worry 1", "a secret")
  expect asks_at_reload(tab) and tab.value("Worry 1") == ""
  for area in TabStorageArea.all { expect tab.stored_keys(area).is_empty() }

  drag_bead(tab, 0, Point { x: 400, y: 300 })
  expect asks_at_reload(tab)
  tab.click("Start untangling")
  snip(tab, dealt.web.threads[3])
  expect asks_at_reload(tab)

  // A press that leaves a bead where it was isn't a move.
  drag_bead(tab, 0, dealt.layout[0])
  expect not asks_at_reload(tab)
}

test "a typed worry is no reason to ask while the moon is asleep, but is once it wakes" {
  set_time_limit(120s)
  tab = open_tab("/?web=7")
  tab.type("Worry 1", "a secret")
  arrange(tab, dealt.web.solution)
  snip(tab, dealt.web.culprit)
  expect tab.is_visible("All quiet.")
  is_awake = each(false, true)
  if is_awake { tab.click("Untangle another") }
  expect asks_at_reload(tab) == is_awake
}
