import test_tabs { css, open_tab }
import ../helpers { offer, write }

with test_tabs

test "the board doesn't preview an offer that the pointer left while another tab had removed it" {
  tab = write([])
  other = open_tab("/")
  tab.hover(offer("icy_water"))
  expect tab.count(css(".mark.threatened")) == 96

  other.click(offer("salt_water"))
  tab.hover(css("h1"))
  other.click("Rewrite from here")
  expect tab.count(css(".mark.threatened")) == 0
}
