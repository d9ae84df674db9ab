import test_tabs { BrowserTab, css }
import ./helpers { aimed_at, card, open_page, open_shoved }
import ./rules/ecology
import ./rules/family
import ./rules/names { species_name }

with test_tabs

fn final_tree(tab: BrowserTab) -> List<Text> {
  tab.click("Skip to the end")
  tab.texts(css(".tree li"))
}

test "a copied link gives a friend the same shove, and the same family tree" {
  tab = open_shoved(Shove { heading: 200, speed: 47, spin: -13 })
  tab.click("Copy link")
  query = "?heading=200&speed=47&spin=-13"
  expect tab.copied() is some(copied) and copied.starts_with("http") and copied.ends_with(query)
  tree = final_tree(tab)

  friend = open_page("/{query}")
  expect aimed_at(friend) == ["200", "47", "-13"]
  friend.click("Shove!")
  expect final_tree(friend) == tree and tree.size > 10
}

// The figures are as they were when links were first shared, so a change that fails this gives old
// links a new history. The page runs as JavaScript, and the sweep of the shoves as native code, so
// this also checks that those two agree.
test "a link goes on giving the history that it always has" {
  (made, figures) = each(
    (Shove { heading: 65, speed: 60, spin: 9 }, "5 9 26 8 21"),
    (Shove { heading: 200, speed: 47, spin: -13 }, "5 7 29 5 18"),
    (Shove { heading: 359, speed: 20, spin: -30 }, "4 1 17 5 2"),
  )
  tab = open_page("/?heading={made.heading}&speed={made.speed}&spin={made.spin}")
  tab.click("Shove!")
  lineage = ecology.play_out(made)
  expect final_tree(tab) == family.rows(lineage, 400)
    .map(row => species_name(lineage, row.species) + if row.is_living { "" } else { " †" })
  expect tab.texts(css(".tally dd")).join(" ") == figures
}

test "README.md's example ends as it says" {
  tab = open_page("/?heading=65&speed=60&spin=9")
  tab.click("Shove!")
  tab.click("Skip to the end")
  expect card(tab)[1].starts_with("One flock became 29 species, with 8 still living on 4 islands.")
}

test "a link that's damaged gives the usual aim" {
  query = each("heading=360&speed=50&spin=0", "heading=1&speed=fast&spin=0", "heading=1&speed=50")
  expect aimed_at(open_page("/?{query}")) == ["65", "60", "9"]
}
