import test_tabs { css }
import ../helpers { late_quotation, write }

with test_tabs

test "the closing chapter says how early it is" {
  tab = write(late_quotation)
  expect tab.texts(css(".closure")) == ["Somebody is guilty, 5 chapters too soon."]
  tab.click("Chapter Two")
  expect tab.count(css(".closure")) == 0
}
