import test_tabs { open_tab }
import ./reading_back { table_rows }

with test_tabs

test "the key says what each part feeds, and counts its results" {
  listed = table_rows(open_tab("/"), "#parts", 5)
  expect listed[2] == "3 | corridor | detector | 7 | 2 failed 2 worked 1 untested"
  expect listed[7] == "8 | stairwell | zone | 9, 11, 12, 13 | "
  expect listed[17] == "18 | east fire door | door |  | 1 failed 2 untested"
}

test "the key calls equipment that's wired to nothing untested" {
  tab = open_tab("/")
  tab.click("Edit")
  tab.click("Add a fan")
  expect table_rows(tab, "#parts", 5)[20] == "21 | fan | fan |  | untested"
}
