import test_tabs { css, open_blank_tab }

with test_tabs

test "the help explains the bargain, and closes again" {
  tab = open_blank_tab()
  tab.visit("/")
  tab.click("How it works")
  expect tab.has_text(css("dialog"), "each has 50 of both and scores 2,500")
  expect tab.has_text(css("dialog"), "cost 9 sugar if sugar sellers had the upper hand, and 71 if")
  expect tab.has_text(css("dialog"), "To lay a plot, press Enter at one corner")
  expect tab.has_text(css("dialog"), "A paused rock stays paused there")
  expect tab.has_text(css("dialog"), "Choosing another rock asks first if there's a plot")
  tab.click("Back to the rock")
  expect tab.count(css("dialog")) == 0
}
