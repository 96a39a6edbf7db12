import test_tabs { css, open_tab }

with test_tabs

test "the page opens on the made-up building, with every part numbered and named" {
  tab = open_tab("/")
  expect tab.texts(css(".building")) == ["Alder Street Library"]
  expect tab.texts(css(".balloon")) == List.filled_by(20, i => "{i + 1}")
  expect tab.texts(css("[data-part='18'] .name")) == ["East fire door"]
}
