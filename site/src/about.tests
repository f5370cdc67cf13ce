import test_tabs { css, open_tab }

with test_tabs

test "the explanation opens and closes" {
  tab = open_tab("/")
  tab.click("About")
  expect tab.is_visible("No fish knows where the shade is")
  tab.click("Back to the pond")
  expect not tab.is_visible("No fish knows where the shade is")
}

test "About says how to grow a pad, and lists the key" {
  tab = open_tab("/")
  tab.click("About")
  expect tab.has_text(css("dialog"), "Double-click or double-tap a pad to grow it")
  tab.click("Keys")
  expect tab.has_text(css("dialog dl"), "Grow the chosen pad to its next size")
  expect tab.texts(css("dialog dl kbd")).has("G")
}
