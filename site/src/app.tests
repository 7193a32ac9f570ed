import test_tabs { css, open_tab }

with test_tabs

test "the first screen has the stations, their dust and the routes" {
  tab = open_tab("/")
  expect tab.count(css(".station")) == 14 and tab.count(css(".route")) == 6
  expect tab.count(css(".zone.powder-flour")) == 4 and tab.count(css(".zone.powder-almond")) == 1

  // The croissant goes along row 7 from the pastry bench, and up column Q to the deck oven.
  expect tab.attribute(css(".route.lane-2 .line:nth-child(2)"), "d")
    == "M96 256L644 256Q656 256 656 244L656 56"

  // The cake mixer's dust is a block of four squares by four, from C13.
  hazelnut = tab.attribute(css(".zone.powder-hazelnut .wash"), "d") else ""
  expect hazelnut.starts_with("M80 480h") and hazelnut.bytes.count(byte => byte == 'M') == 16
}
