import test_tabs { css, open_tab }

test "the example's first trunk is drawn with its logs and its waste" with test_tabs {
  tab = open_tab("/")
  expect tab.count(css(".cutter .piece")) == 5
  expect tab.texts(css(".length-sum"))
    == ["7.86 m of logs + 0.04 m of saw cuts + 2.10 m of waste = 10.00 m"]
}

test "no screen is wider than a phone or a tablet" with test_tabs {
  tab = open_tab("/")
  tab.resize(each(360, 820), 800)
  for name in ["Buyer's table", "Log list", "Trunks"] {
    tab.click(name)
    expect not tab.overflows_horizontally(css("html, .log-table"))
  }
}
