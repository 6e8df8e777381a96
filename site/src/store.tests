import json
import test_tabs { open_blank_tab }
import ./helpers { enter, open_sale, plain_sale, stored_sale, worth }

with test_tabs

// A page test can't kill its browser. But :unsent is the one area that's written to disk at once.
test "a change is saved where it outlasts a killed browser" {
  tab = open_sale(plain_sale())
  enter(tab, "The offer", "1000")
  expect tab.stored(:unsent, "teak-sale") == json.encode(Sale { ..plain_sale(), offer: 1000 })
}

test "a sale that an earlier version saved is carried on" {
  tab = open_blank_tab()
  tab.store(:local, "teak-sale", json.encode(plain_sale()))
  tab.visit("/")
  expect worth(tab) == "Rp 1,096,000"
  enter(tab, "The offer", "1000")
  tab.reload()
  expect tab.value("The offer") == "1,000"
  expect stored_sale(tab) == Sale { ..plain_sale(), offer: 1000 }
}
