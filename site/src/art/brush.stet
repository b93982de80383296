// The few kinds of mark that all the pictures are made of.
import browser
import math { tau }
import ./map { Point }

// On a canvas that's taller than it's wide, as on a phone, the map is turned to run downward.
// A small canvas is one of a phone's size, whichever way it's held.
pub type Brush {
  pub readonly pen: CanvasRenderingContext2D,
  pub readonly is_turned: Bool,
  pub readonly is_small: Bool,
}

// Wipes the canvas, and gives a brush for which its longer side is `length` units long.
pub fn Brush.fresh(canvas: HTMLCanvasElement, length: F64) -> Brush? {
  match_screen(canvas)
  pen = try canvas.get_context("2d")
  pen.reset_transform()
  pen.clear_rect(0, 0, canvas.width, canvas.height)
  scale = F64(max(canvas.width, canvas.height)) / length
  pen.scale(scale, scale)
  pen.line_cap = :round
  pen.line_join = :round
  is_small = max(canvas.client_width, canvas.client_height) < 750
  brush = Brush { pen, is_turned: canvas.height > canvas.width, is_small }
  brush.swap_axes_if_turned()
  brush
}

// Gives the canvas as many pixels as it covers on the screen, so that it's sharp.
fn match_screen(canvas: HTMLCanvasElement) {
  ratio = min(window.device_pixel_ratio, 2.0)
  width = (F64(canvas.client_width) * ratio).to_int_clamped()
  height = (F64(canvas.client_height) * ratio).to_int_clamped()
  if canvas.width != width { canvas.width = width }
  if canvas.height != height { canvas.height = height }
}

fn Brush.swap_axes_if_turned(self) {
  if @is_turned { @pen.transform(0, 1, 1, 0, 0, 0) }
}

// Draws something the right way up at a point on the map, whichever way the map is turned.
pub fn Brush.stand(self, point: Point, draw: fn(), size: F64 = 1.0) {
  @at(point, size: size, () => {
    @swap_axes_if_turned()
    draw()
  })
}

// Draws something that has its origin at the point.
pub fn Brush.at(self, point: Point, draw: fn(), size: F64 = 1.0) {
  @pen.save()
  @pen.translate(point.x, point.y)
  @pen.scale(size, size)
  draw()
  @pen.restore()
}

pub fn Brush.faded(self, opacity: F64, draw: fn()) {
  @pen.save()
  @pen.global_alpha = @pen.global_alpha * opacity
  draw()
  @pen.restore()
}

pub fn Brush.fill(self, color: Str, outline: fn()) {
  @pen.fill_style = color
  @pen.begin_path()
  outline()
  @pen.fill()
}

pub fn Brush.stroke(self, color: Str, width: F64, outline: fn()) {
  @pen.stroke_style = color
  @pen.line_width = width
  @pen.begin_path()
  outline()
  @pen.stroke()
}

pub fn Brush.oval(self, color: Str, x: F64, y: F64, radius_x: F64, radius_y: F64) {
  @fill(color, () => @pen.ellipse(x, y, radius_x, radius_y, 0, 0, tau))
}

pub fn Brush.line(self, color: Str, width: F64, from_x: F64, from_y: F64, to_x: F64, to_y: F64) {
  @stroke(color, width, () => {
    @pen.move_to(from_x, from_y)
    @pen.line_to(to_x, to_y)
  })
}

// `shape` fills an outline that's written as an SVG path, and `curve` strokes one.
pub fn Brush.shape(self, color: Str, outline: Str) {
  @pen.fill_style = color
  @pen.fill(Path2D(outline))
}

pub fn Brush.curve(self, color: Str, width: F64, outline: Str) {
  @pen.stroke_style = color
  @pen.line_width = width
  @pen.stroke(Path2D(outline))
}

// A lumpy oval. The same seed always gives the same lumps.
pub fn Brush.blob(self, color: Str, x: F64, y: F64, radius_x: F64, radius_y: F64, seed: Int) {
  @fill(color, () => {
    for step in 0..36 {
      angle = F64(step) * tau / 36.0
      swell =
        1.0 + 0.07 * (3.0 * angle + F64(seed)).sin() + 0.04 * (5.0 * angle + F64(seed) * 1.7).sin()
      @pen.line_to(x + angle.cos() * radius_x * swell, y + angle.sin() * radius_y * swell)
    }
  })
}

// A round patch that fades away toward its rim. Its color is written as in "200 180 90".
pub fn Brush.glow(self, rgb: Str, opacity: F64, center: Point, radius: F64) {
  fading = @pen.create_radial_gradient(center.x, center.y, 0, center.x, center.y, radius)
  fading.add_color_stop(0, "rgb({rgb} / {opacity})")
  fading.add_color_stop(1, "rgb({rgb} / 0)")
  @pen.fill_style = fading
  @pen.fill_rect(center.x - radius, center.y - radius, 2.0 * radius, 2.0 * radius)
}

// Writes text that's centered on the origin.
pub fn Brush.write(self, color: Str, height: Int, text: Str) {
  @pen.fill_style = color
  @pen.font = "bold {height}px system-ui, sans-serif"
  @pen.text_align = :center
  @pen.fill_text(text, 0, F64(height) * 0.36)
}
