import json
import test_tabs
import ./helpers { enter, open_sale, plain_sale }

with test_tabs

// A page test can't kill its browser. But :unsent is the one area that's written to disk at once.
test "a change is saved where it outlasts a killed browser" {
  tab = open_sale(plain_sale())
  enter(tab, "The offer", "1000")
  expect tab.stored(:unsent, "teak-sale") == json.encode(Sale { ..plain_sale(), offer: 1000 })
}
