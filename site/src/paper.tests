import test_tabs { BrowserTab, css, open_tab }

with test_tabs

// The name's room is under the title block's caption, and inside the border.
fn is_in_title_block(tab: BrowserTab, target: Str) -> Bool {
  border = tab.bounding_box(css(".border"))
  caption = tab.bounding_box(css(".rule + .caption"))
  tab.bounding_boxes(css(target)).all(box => {
    caption.x - 1.0 <= box.x
      and box.x + box.width <= border.x + border.width
      and caption.y + caption.height <= box.y
      and box.y + box.height <= border.y + border.height
  })
}

fn shows_whole(tab: BrowserTab, name: Str) -> Bool {
  tab.texts(css(".building")) == [name]
    and is_in_title_block(tab, ".building, .building *")
    and not tab.overflows_horizontally(css(".building"))
}

test "a long name in capitals is whole, and inside the title block" {
  name = "ST BARTHOLOMEW'S COMMUNITY HOSPITAL"
  tab = open_tab("/")
  expect shows_whole(tab, "Alder Street Library")
  tab.click("Edit")
  tab.type("Building", name)
  expect is_in_title_block(tab, ".building") and shows_whole(tab, name)
}
