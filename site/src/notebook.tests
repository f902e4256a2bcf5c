import test_tabs { css, open_tab }
import ./helpers { click_at, fill_first_net, middle, text_of }

with test_tabs

test "the pattern stays hidden until the first net is full" {
  tab = open_tab("/")
  click_at(tab, middle)
  expect tab.count(css(".working, .ring")) == 0
  fill_first_net(tab)
  expect text_of(tab, ".working p") == "2 × (−1 + 2 + 3) − 2 | = 8 − 2 = 6"
  expect text_of(tab, "#relation") == "10² = 2 × 50"
}

test "an open gap's sum is shown without its answer" {
  tab = open_tab("/")
  fill_first_net(tab)
  tab.click("Next net")
  tab.focus(css("[aria-label^='Gap between 3, 6 and 7']"))
  expect text_of(tab, ".working p") == "2 × (3 + 6 + 7) − −2 | = 32 + 2 = ?"
  expect tab.count(css(".ring")) == 4
}
