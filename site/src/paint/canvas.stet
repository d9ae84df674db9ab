import browser
import ../rules/vector { Vector }
import ./scene { Pen }

// Gives a canvas a pixel for each of the screen's, and returns its size in the page's pixels.
pub fn fit_to_screen(canvas: HTMLCanvasElement, pen: Pen) -> Vector {
  ratio = min(window.device_pixel_ratio, 2.0)
  size = Vector { x: F64(max(canvas.client_width, 50)), y: F64(max(canvas.client_height, 50)) }
  (width, height) = ((size.x * ratio).floor(), (size.y * ratio).floor())

  // Setting either of these wipes the canvas, even if it's the same.
  if F64(canvas.width) != width { canvas.width = width }
  if F64(canvas.height) != height { canvas.height = height }
  pen.set_transform(width / size.x, 0, 0, height / size.y, 0, 0)
  size
}
