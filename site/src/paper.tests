import test_tabs { BrowserTab, css, open_tab }
import ./sample
import ./steps { store_sheet }

with test_tabs

// The name's room is under the title block's caption, and inside the border.
fn is_in_title_block(tab: BrowserTab, target: Str) -> Bool {
  border = tab.bounding_box(css(".border"))
  caption = tab.bounding_box(css(".rule + .caption"))
  tab.bounding_boxes(css(target)).all(box => {
    caption.x - 1.0 <= box.x
      and box.x + box.width <= border.x + border.width
      and caption.y + caption.height <= box.y
      and box.y + box.height <= border.y + border.height
  })
}

fn shows_whole(tab: BrowserTab, name: Str) -> Bool {
  tab.texts(css(".building")) == [name]
    and is_in_title_block(tab, ".building, .building *")
    and not tab.overflows_horizontally(css(".building"))
}

test "a long name in capitals is whole, and inside the title block" {
  name = "ST BARTHOLOMEW'S COMMUNITY HOSPITAL"
  tab = open_tab("/")
  expect shows_whole(tab, "Alder Street Library")
  tab.click("Edit")
  tab.type("Building", name)
  expect is_in_title_block(tab, ".building") and shows_whole(tab, name)
}

test "any name stays in the title block, and is whole unless it's very wide" {
  set_time_limit(3m)
  tab = open_tab("/")
  tab.resize(each(390, 1280), 800)
  var drawn = sample.library()

  // Each has some letters to repeat, and how many of them have to show.
  patterns: List<(Text, Int)> = [
    ("Alder Street Library, ", 60),
    ("COMMUNITY HOSPITAL ", 50),
    ("W", 40),
    ("m", 50),
    ("Ж", 40),
    ("i", 60),
  ]
  for (letters, most) in patterns {
    for length in [15, 20, 25, 30, 40, 50, 60, 300] {
      var name = ""
      for letter in letters.repeat(length).chars {
        if name.char_count() < length { name.push_char(letter) }
      }

      drawn.building = name.trim()
      store_sheet(tab, drawn)
      expect is_in_title_block(tab, ".building")
      if length <= most { expect shows_whole(tab, drawn.building) }
    }
  }
}
