import test_tabs { BrowserTab, css, open_tab }

with test_tabs

fn rows(tab: BrowserTab, table: Str, width: Int) -> List<Text> {
  tab.texts(css("{table} tbody td")).chunks(width).map(cells => cells.join(" | ").lower_ascii())
}

test "the matrix has each detector's reading for all that it's wired to" {
  tab = open_tab("/")
  tab.click("Test Stair head (5)")
  tab.click("West fire door (19) worked")
  expect rows(tab, "#matrix", 7) == [
    "1 kitchen | untested | untested | – | – | – | –",
    "2 lobby | untested | untested | – | – | – | –",
    "3 corridor | worked | worked | untested | failed | failed | –",
    "4 reading room | untested | untested | untested | untested | untested | –",
    "5 stair head | untested | untested | – | untested | worked | untested",
  ]
  expect tab.texts(css("#matrix th"))[5] == "West fire door (19)"
}

test "the key says what each part feeds, and counts its results" {
  listed = rows(open_tab("/"), "#parts", 5)
  expect listed[2] == "3 | corridor | detector | 7 | 2 failed 2 worked 1 untested"
  expect listed[7] == "8 | stairwell | zone | 9, 11, 12, 13 | "
  expect listed[17] == "18 | east fire door | door |  | 1 failed 2 untested"
}

test "the key calls equipment that's wired to nothing untested" {
  tab = open_tab("/")
  tab.click("Edit")
  tab.click("Add a fan")
  expect rows(tab, "#parts", 5)[20] == "21 | fan | fan |  | untested"
}
