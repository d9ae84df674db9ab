import ./game
import ./views/map { SeaMap }

view Page() {
  <main>
    <section class="stage dark" aria-label="The ocean">
      <div class="sea"><SeaMap/></div>
    </section>
    <aside class="notebook light">
      <h1>"Shove an Ocean Plate"</h1>
      <button class="primary" disabled={not game.is_aiming} on.click={game.shove()}>
        "Shove!"
      </button>
    </aside>
  </main>
}
