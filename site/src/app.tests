import test_tabs { css, open_tab }

with test_tabs

test "the page opens on a film that's playing across the heap" {
  tab = open_tab("/")
  expect tab.name_of(css("canvas")) == "The High Seas, playing across a heap of televisions"
}
