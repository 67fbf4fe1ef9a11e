import test_tabs { css, open_tab }
import ./deal { deal }

with test_tabs

test "the page draws the web that was dealt" {
  (tab, dealt) = (open_tab("/?web=7"), deal(8, 7))
  expect tab.count(css(".bead")) == 8 and tab.count(css(".thread")) == dealt.web.threads.size
  for thread in dealt.web.threads {
    (from, to) = (dealt.layout[thread.from], dealt.layout[thread.to])
    expect tab.attribute(css("#thread-{thread.from}-{thread.to}"), "d")
      == "M{from.x} {from.y}L{to.x} {to.y}"
  }
}
