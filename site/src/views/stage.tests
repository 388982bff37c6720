import test_tabs { css, open_tab, wait }

with test_tabs

test "the page opens on a drawing of the chapel, which a drag turns" {
  tab = open_tab("/")
  wait(100ms)
  edges = css(".plain-edges .in-front")
  before = tab.attribute(edges, "d")
  tab.point_at(css(".drawing"), 100.0, 100.0)
  tab.pointer_down()
  tab.point_at(css(".drawing"), 180.0, 100.0)
  tab.pointer_up()
  turned = tab.attribute(edges, "d")
  expect turned != before
  tab.point_at(css(".drawing"), 250.0, 100.0)
  expect tab.attribute(edges, "d") == turned
}
