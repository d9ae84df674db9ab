// The page beside the map: the controls before a shove, and its results afterward.
import icons { Icon }
import widgets/tabs
import ../game
import ../link
import ../rules/goals { Goal }
import ../trophies
import ./controls { Controls }
import ./goal_list { GoalList }
import ./islands { IslandTable }
import ./story_list { StoryList }
import ./tally { Tally }
import ./tree { FamilyTree }

table Sheet | title: Str {
  tree      | "Family tree"
  story     | "Story"
  islands   | "Islands"
  goals     | "Goals"
}

pub view Notebook() {
  <aside class="notebook light">
    if game.is_aiming {
      <p class="intro">
        "A hotspot builds volcanoes on the seafloor that slides over it, and finches follow them. "
        "You get one push. Then twenty million years go by."
      </p>
      <Controls/>
      <Goals/>
    } else {
      <ShoveMade/>
      <Tally/>
      <Sheets/>
    }
  </aside>
}

view Goals() {
  <section>
    <h2>"Goals: {trophies.count} of {Goal.all.size} met"</h2>
    <GoalList/>
  </section>
}

view Sheets() {
  var open = Sheet.tree

  <tabs.Tabs
    id="sheets"
    aria-label="Results"
    items={Sheet.all}
    selected={@open}
    on.select={@open = value}
  >
    view label(sheet) { {sheet.title} }
  </tabs.Tabs>

  // A sheet can be too long to show whole, so Tab goes straight to its buttons. The browser still
  // stops at one that scrolls and has none.
  <tabs.Panel id="sheets" class="sheet" tabindex={none}>
    match @open {
      :tree => <FamilyTree/>
      :story => <StoryList/>
      :islands => <IslandTable/>
      :goals => <Goals/>
    }
  </tabs.Panel>
}

view ShoveMade() {
  <div class="shove-made">
    <p>
      "Shoved {game.aim.compass_point()} at {game.aim.speed_in_words()}, "
      if game.aim.spin == 0 { "with " } else { "turning " }
      "{game.aim.spin_in_words()}."
    </p>
    <button
      class="ghost icon"
      aria-label="Copy link"
      data-tip="Copy link"
      on.click={link.copy_address()}
    >
      <Icon name={icons.link}/>
    </button>
    <button
      class.primary={game.is_over}
      on.click={
        game.start_over()
        Window.focus("shove")
      }
    >
      "New shove"
    </button>
  </div>
}
