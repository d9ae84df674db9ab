// The side view under the map. While a shove is being aimed, it's a forecast.
import browser
import ../game
import ../paint/canvas { fit_to_screen }
import ../paint/side_view { paint_side_view }
import ../rules/ticks { per_million_years }

const forecast_millions = 8

fn animate(element: HTMLCanvasElement) {
  pen = element.get_context("2d") else return
  loop {
    _ = await Window.next_frame()
    size = fit_to_screen(element, pen)
    time = if game.is_aiming { F64(forecast_millions * per_million_years) } else { game.time }
    paint_side_view(pen, size, game.lineage.chain, time)
  }
}

pub view SideView() {
  <figure class="side-view">
    <canvas
      id="side"
      role="img"
      aria-label="The islands' heights"
      on.mount={await animate(element)}
    ></canvas>
    <figcaption>
      "From the side, chain straightened out"
      if game.is_aiming { ", {forecast_millions} million years on" }
    </figcaption>
  </figure>
}
