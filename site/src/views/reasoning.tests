import test_tabs { css }
import ../helpers { write }

test "the notebook shows how each inquiry would divide the solutions" with test_tabs {
  tab = write(["salt_water"])
  tab.click("Turn the page")
  tab.click("Why this inquiry?")
  expect tab.texts(css(".errand"))[0] == "Feel the boots"
  expect tab.texts(css(".chosen .share")) == ["24", "12", "12"]

  // A quarter of the 48 are for money, and the water has nothing more to tell.
  expect tab.texts(css("[data-inquiry=blotter] .share")) == ["36", "12"]
  expect tab.texts(css("[data-inquiry=water] .share")) == ["48"]
}
