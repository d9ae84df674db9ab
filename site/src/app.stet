import ./game
import ./views/controls { Controls }
import ./views/map { SeaMap }

view Page() {
  <main>
    <section class="stage dark" aria-label="The ocean">
      <div class="sea"><SeaMap/></div>
    </section>
    <aside class="notebook light">
      <h1>"Shove an Ocean Plate"</h1>
      if game.is_aiming {
        <p class="intro">
          "A hotspot builds volcanoes on whatever seafloor slides over it. One flock of finches "
          "lives on the first. You get one push, and then twenty million years go by."
        </p>
        <Controls/>
      }
    </aside>
  </main>
}
