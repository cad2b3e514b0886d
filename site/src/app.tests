import test_tabs { css, open_tab }

test "the page opens on an engraving" with test_tabs {
  tab = open_tab("/")
  expect tab.count(css(".engraving path")) > 300
}
