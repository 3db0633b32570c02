import test_tabs { css, open_tab }

with test_tabs

test "a link names its meadow" { expect open_tab("/?meadow=42").is_visible("Meadow 42") }

test "a link to no meadow still opens one" {
  tab = open_tab("/?meadow={each("0", "10000", "moss", "")}")
  expect tab.name_of(css("#meadow")) == "A meadow with 9 broken rings of mushrooms"
}
