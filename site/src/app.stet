import ./game
import ./views/card { Card }
import ./views/controls { Controls }
import ./views/map { SeaMap }
import ./views/side { SideView }
import ./views/tally { Tally }
import ./views/timeline { Timeline }
import ./views/tree { FamilyTree }

view Page() {
  <main on.keydown.escape={game.choose_nothing()}>
    <section class="stage dark" aria-label="The ocean">
      <div class="sea"><SeaMap/></div>
      if game.is_aiming {
        <p class="prompt">
          "Drag on the ocean to aim the arrow. Slide the blue knob round to add spin."
        </p>
      } else {
        <Timeline/>
      }
      <div class="band"><Card/><SideView/></div>
    </section>
    <aside class="notebook light">
      <h1>"Shove an Ocean Plate"</h1>
      if game.is_aiming {
        <p class="intro">
          "A hotspot builds volcanoes on whatever seafloor slides over it. One flock of finches "
          "lives on the first. You get one push, and then twenty million years go by."
        </p>
        <Controls/>
      } else {
        <ShoveMade/>
        <Tally/>
        <div class="sheet"><FamilyTree/></div>
      }
    </aside>
  </main>
}

view ShoveMade() {
  <div class="shove-made">
    <p>
      "Shoved {game.aim.compass_point()} at {game.aim.speed_in_words()}, "
      if game.aim.spin == 0 { "with " } else { "turning " }
      "{game.aim.spin_in_words()}."
    </p>
    <button
      class.primary={game.is_over}
      on.click={
        game.start_over()
        Window.focus("shove")
      }
    >
      "New shove"
    </button>
  </div>
}
