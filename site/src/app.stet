import widgets/toasts
import widgets/tooltips
import ./card_place { UnderMap }
import ./game
import ./views/card { Card }
import ./views/map { SeaMap }
import ./views/notebook { Notebook }
import ./views/side { SideView }
import ./views/timeline { Timeline }

view Page() {
  <main on.keydown.escape={game.choose_nothing()}>
    <h1>"Shove an Ocean Plate"</h1>
    <section class="stage dark" id="stage" aria-label="The ocean">
      <div class="sea"><SeaMap/></div>
      <UnderMap is_chosen={game.chosen is not none}>
        view bar() {
          if game.is_aiming {
            <p class="prompt">
              "Drag on the ocean to aim the arrow. Slide the blue knob round to add spin."
            </p>
          } else {
            <Timeline/>
          }
        }
        view band() { <Card/><SideView/> }
      </UnderMap>
    </section>
    <Notebook/>
    <toasts.ToastList/>
    <tooltips.Tooltips/>
  </main>
}
