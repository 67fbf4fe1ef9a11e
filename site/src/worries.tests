import test_tabs { css, open_tab }
import ./helpers { arrange, dealt }

with test_tabs

const full_notice = "60 characters is the most."

test "a long worry is shortened on its label, and is whole in the farewell" {
  set_time_limit(120s)
  (tab, culprit) = (open_tab("/?web=7"), dealt.web.culprit)
  tab.paste("Worry {culprit.from + 1}", "Mum's scan results on Thursday")
  tab.paste("Worry {culprit.to + 1}", "money")
  expect tab.value("Worry {culprit.from + 1}") == "Mum's scan results on Thursday"
  expect tab.texts(css(".label"))[culprit.from] == "Mum's scan results on…"
  for label in ["Start untangling", "Hint", "Another hint"] { tab.click(label) }
  expect tab.is_visible(
    "The golden thread, between “Mum's scan results on…” and “money”, is sure to work."
  )
  tab.click("Snip a thread")
  tab.press_in("Snip between “Mum's scan results on Thursday” and “money”", "enter")
  arrange(tab, dealt.web.solution)
  expect tab.is_visible(
    "You let go of the thread between “Mum's scan results on Thursday” and “money”."
  )
}

test "24 characters are shown whole, and the form says when a worry reaches 60" {
  tab = open_tab("/")
  tab.paste("Worry 1", "Sam hasn't called me yet")
  tab.paste("Worry 2", "Sam hasn't called me back")
  tab.paste("Worry 3", "M".repeat(59))
  expect not tab.is_visible(full_notice)
  tab.paste("Worry 4", "W".repeat(61))
  expect tab.value("Worry 4") == "W".repeat(60) and tab.is_visible(full_notice)
  expect tab.texts(css(".label"))[..4] == [
    "Sam hasn't called me yet",
    "Sam hasn't called me…",
    "M".repeat(23) + "…",
    "W".repeat(23) + "…",
  ]
}
