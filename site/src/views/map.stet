// The map: a canvas that's painted afresh in every frame.
import browser
import icons { Icon }
import page
import ../game
import ../paint/aim { paint_aim }
import ../paint/canvas { fit_to_screen }
import ../paint/corners
import ../paint/finches { paint_finches }
import ../paint/islands { paint_islands }
import ../paint/labels
import ../paint/marks
import ../paint/scene { Pen, Scene }
import ../paint/sea
import ../rules/camera { Camera }
import ../rules/describe
import ../rules/dial { Dial, Handle }
import ../rules/shove { Shove }
import ../rules/ticks { last_tick }
import ../rules/vector { Vector }

var size = Vector { x: 800.0, y: 600.0 }
var lens = camera.centered(@size)

live span =
  F64(if game.shows_whole_chain { last_tick } else { camera.longest_life(game.lineage.chain) })

live hotspot = camera.place_hotspot(game.lineage.chain.plate, @size, @span)

fn wanted_camera() -> Camera {
  if game.is_aiming { return camera.centered(@size) }
  if game.shows_journey {
    return camera.over_journey(game.lineage, game.chosen_journey, @size, game.time)
  }

  camera.framing(game.lineage.chain.plate, @hotspot, @size, @span, game.time)
}

fn animate(element: HTMLCanvasElement) {
  pen = element.get_context("2d") else return
  seafloor = sea.make_seafloor(pen) else return
  calm = window.match_media("(prefers-reduced-motion: reduce)")
  var last_frame = await Window.next_frame()
  loop {
    now = await Window.next_frame()
    shown = fit_to_screen(element, pen)
    was_resized = shown != @size
    if was_resized { @size = shown }
    easing = if was_resized or calm.matches {
      1.0
    } else {
      1.0 - ((last_frame - now) / 250.0).exp()
    }

    last_frame = now
    @lens = @lens.toward(wanted_camera(), easing)
    paint(pen, seafloor, scene_at(if calm.matches { 0.0 } else { now / 1000.0 }))
  }
}

fn scene_at(clock: F64) -> Scene {
  pose = game.lineage.chain.plate.pose(game.time)
  Scene { size: @size, button: button_reach(), camera: @lens, pose, time: game.time, clock }
}

// The button's size depends on its words, the font and the kind of pointer, so it's measured.
fn button_reach() -> Vector {
  (some(button), some(map)) = (page.rect(".zoom"), page.rect("#map")) else return Vector {}
  Vector { x: map.x + map.width - button.x, y: button.y + button.height - map.y }
}

fn paint(pen: Pen, seafloor: CanvasPattern, scene: Scene) {
  chain = game.lineage.chain
  pen.line_cap = :round
  pen.line_join = :round
  sea.paint_seafloor(pen, scene, seafloor)
  sea.paint_hotspot(pen, scene)
  sea.paint_wind(pen, scene)
  paint_islands(pen, scene, chain)
  paint_finches(pen, scene, game.lineage, game.chosen_species)
  match game.chosen {
    some(:island(id)) => marks.paint_range(pen, scene, chain.volcanoes[id])
    some(:species(id)) => marks.paint_homes(pen, scene, game.lineage, id)
    none => {}
  }

  origin = game.chosen_species.map(id => game.lineage.species[id].origin)
  labels.paint_names(pen, scene, chain, origin)
  corners.paint_scale(pen, scene)
  corners.paint_wind_legend(pen, scene)
  if game.is_aiming { paint_aim(pen, scene, chain.plate) }
}

// The pointer that's aiming, and the aim to go back to if the browser takes that pointer away.
data Drag { pointer: Int, handle: Handle, aim_before: Shove }

var drag: Drag? = none

fn point_of(event: PointerEvent) -> Vector { Vector { x: event.x, y: event.y } }

fn press(event: PointerEvent) {
  if event.button != 0 or not game.is_aiming or @drag is not none { return }
  handle = Dial.filling(@size).handle_at(game.aim, point_of(event))
  @drag = Drag { pointer: event.id, handle, aim_before: game.aim }
  if handle == :arrow { follow(event) }
}

fn drag_of(event: PointerEvent) -> Drag? {
  held = try @drag
  if held.pointer == event.id { held } else { none }
}

fn follow(event: PointerEvent) {
  held = drag_of(event) else return
  game.aim_at(Dial.filling(@size).dragged(game.aim, held.handle, point_of(event)))
}

fn release(event: PointerEvent) {
  if drag_of(event) is not none { @drag = none }
}

fn cancel(event: PointerEvent) {
  held = drag_of(event) else return
  game.aim_at(held.aim_before)
  @drag = none
}

fn choose_island(event: PointerEvent) {
  if game.is_aiming { return }
  match scene_at(0.0).volcano_at(game.lineage.chain, point_of(event)) {
    some(id) => game.toggle(:island(id))
    none => game.choose_nothing()
  }
}

pub view SeaMap() {
  // A click is only a shortcut, since the keyboard chooses an island from the table of islands.
  <div role="presentation" on.click={choose_island(event)}>
    <canvas
      id="map"
      class.aiming={game.is_aiming}
      role="img"
      aria-label={describe.chart(game.lineage, game.tick)}
      on.mount={await animate(element)}
      on.pointerdown={press(event)}
      on.pointermove={follow(event)}
      on.pointerup={release(event)}
      on.pointercancel={cancel(event)}
    ></canvas>
  </div>
  if not game.is_aiming {
    <button class="small zoom" on.click={game.switch_zoom()}>
      // From a journey, the button goes back to the usual view, and otherwise to the other one.
      if game.shows_whole_chain != game.shows_journey {
        <Icon name={icons.zoom_in}/> "Close up"
      } else {
        <Icon name={icons.zoom_out}/> "Whole chain"
      }
    </button>
  }
}
