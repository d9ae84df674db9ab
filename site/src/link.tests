import test_tabs { BrowserTab, css }
import ./helpers { open_page, shove }

with test_tabs

fn aim(tab: BrowserTab) -> List<Text> {
  ["Direction", "Speed", "Spin"].map(name => tab.value(name))
}

fn final_tree(tab: BrowserTab) -> List<Text> {
  tab.click("Skip to the end")
  tab.texts(css(".tree li"))
}

test "a copied link gives a friend the same shove, and the same family tree" {
  tab = open_page()
  shove(tab, 200, 47, -13)
  tab.click("Copy link")
  query = "?heading=200&speed=47&spin=-13"
  expect tab.copied() is some(copied) and copied.starts_with("http") and copied.ends_with(query)
  tree = final_tree(tab)

  friend = open_page("/{query}")
  expect aim(friend) == ["200", "47", "-13"]
  friend.click("Shove!")
  expect final_tree(friend) == tree and tree.size > 10
}

test "a link that's damaged gives the usual aim" {
  query = each("heading=360&speed=50&spin=0", "heading=1&speed=fast&spin=0", "heading=1&speed=50")
  expect aim(open_page("/?{query}")) == ["65", "60", "9"]
}
