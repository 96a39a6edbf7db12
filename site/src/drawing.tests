import test_tabs { css, open_tab }
import ./reading_back { checklist, links_drawn }
import ./steps { part }

with test_tabs

test "the page opens on the made-up building, with every part numbered and named" {
  tab = open_tab("/")
  expect tab.texts(css(".building")) == ["Alder Street Library"]
  expect tab.texts(css(".balloon")) == List.filled_by(20, i => "{i + 1}")
  expect tab.texts(css("[data-part='18'] .name")) == ["East fire door"]
}

test "the links to the two doors are hatched, apart from the one that the bells proved" {
  tab = open_tab("/")
  expect links_drawn(tab, "hatching") == ["10-11", "11-18", "11-19", "7-10"]
  expect links_drawn(tab, "proved") == ["3-7", "7-9", "9-15", "9-16"]
  expect links_drawn(tab, "unproved").size == 13
}

test "a phone shows the whole drawing, and nothing runs off the side" {
  tab = open_tab("/")
  tab.resize(360, 740)
  tab.click(each("Test", "Edit"))
  expect not tab.overflows_horizontally(css("html"))
  drawing = tab.bounding_box(css("#sheet"))
  expect drawing.width > 330.0 and drawing.height > 220.0
}

test "a detector can be chosen on a zoomed drawing" {
  tab = open_tab("/")
  tab.double_click(part(1))
  test_tabs.wait(1s)
  expect not tab.is_disabled("Zoom out")
  tab.click(part(2))
  expect tab.has_text(css(".note"), "Tracing Lobby (2).") and checklist(tab).size == 2
}
