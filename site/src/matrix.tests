import test_tabs { css, open_tab }
import ./reading_back { table_rows }

with test_tabs

test "the matrix has each detector's reading for all that it's wired to" {
  tab = open_tab("/")
  tab.click("Test Stair head (5)")
  tab.click("West fire door (19) worked")
  expect table_rows(tab, "#matrix", 7) == [
    "1 kitchen | untested | untested | – | – | – | –",
    "2 lobby | untested | untested | – | – | – | –",
    "3 corridor | worked | worked | untested | failed | failed | –",
    "4 reading room | untested | untested | untested | untested | untested | –",
    "5 stair head | untested | untested | – | untested | worked | untested",
  ]
  expect tab.texts(css("#matrix th"))[5] == "West fire door (19)"
}
