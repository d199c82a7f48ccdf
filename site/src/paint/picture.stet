// Paints the whole picture, a frame at a time.
import browser
import ../grid { Cell }
import ../layout { Point, center_of, largest_name_size, size_of }
import ../motion { Motion, advance }
import ../names { rock_of }
import ../reef { Reef, ReefId }
import ../replay { beat_length }
import ../scene { Scene }
import ./arrows { arrows_to_paint, paint_head, paint_shaft }
import ./evidence { paint_clash, paint_conflict, paint_finger, paint_sign_clash, paint_tally }
import ./ground { paint_ground }
import ./notes { paint_name, paint_note, paint_ruler }
import ./shapes { Pen }
import ./splash { paint_ripple, paint_spark }
import ./water { paint_water }
import ./worm { Pose, paint_worm }

// Where the seabed goes on the canvas, in CSS pixels. The style sheet decides this, by placing the
// element that holds the worms' buttons, so the picture and the buttons can't drift apart.
pub data Frame { canvas_size: Point, corner: Point, width: F64, pixel_ratio: F64 }

pub type Painter {
  pen: Pen,
  ground: HTMLCanvasElement,
  motions: List<Motion> = [],
  sign_cells: List<Cell> = [],
  ground_is_for: (ReefId, Frame)? = none,
}

// `ground` is a spare canvas, on which the painter keeps the sand and the rocks.
pub fn Painter.new(pen: Pen, ground: HTMLCanvasElement) -> Painter { Painter { pen, ground } }

pub fn Painter.forget_ground(edit self) { @ground_is_for = none }

pub fn Painter.let_time_pass(edit self, reef: Reef, scene: Scene, seconds: F64) {
  if @ground_is_for is some((id, _)) and id != reef.id { @motions.clear() }
  @motions = advance(@motions, scene, seconds)
}

pub fn Painter.paint(edit self, reef: Reef, scene: Scene, frame: Frame, seconds: F64) {
  if @ground_is_for != some((reef.id, frame)) { @prepare_canvases(reef, frame) }
  pen = @pen
  pen.set_transform(frame.pixel_ratio, 0, 0, frame.pixel_ratio, 0, 0)
  pen.clear_rect(0, 0, frame.canvas_size.x, frame.canvas_size.y)
  paint_water(pen, frame.canvas_size, seconds)
  pen.reset_transform()
  pen.draw_image(@ground, 0, 0)
  enter_seabed(pen, reef, frame)
  if scene.selected is some(worm) {
    paint_ruler(pen, reef.id.level.seabed().cells(), scene.worms[worm], scene.worms)
  }

  if scene.worm_in_trouble() is some(worm) {
    cell = scene.worms[worm].cell
    if scene.clash is none {
      paint_conflict(pen, cell, seconds)
    } else {
      paint_clash(pen, cell, seconds)
    }
  }

  paint_worms(pen, scene, @motions, seconds)
  arrows = arrows_to_paint(scene, scale_of(reef, frame))
  for arrow in arrows { paint_shaft(pen, arrow) }
  paint_splashes(pen, scene, @motions)
  paint_signs(pen, scene, @sign_cells)
  paint_labels(pen, scene, scale_of(reef, frame))
  if scene.touched is some(worm) { paint_finger(pen, scene.worms[worm].cell, seconds) }

  // Heads go on last, so that nothing can hide which way an arrow points.
  for arrow in arrows { paint_head(pen, arrow) }
}

fn paint_worms(pen: Pen, scene: Scene, motions: [Motion], seconds: F64) {
  for index, worm in scene.worms {
    center = center_of(worm.cell)
    pen.save()
    pen.translate(center.x, center.y)
    paint_worm(pen, Pose {
      worm: index,
      hue: rock_of(worm.rock).hue,
      openness: if worm.mark == some(:ducked) { 0.0 } else { motions[index].extent() },
      is_pale: worm.plume == :pale,
      mark: worm.mark,
      seconds,
    })

    pen.restore()
  }
}

fn paint_splashes(pen: Pen, scene: Scene, motions: [Motion]) {
  for index, worm in scene.worms {
    if motions[index].startled_for is some(seconds) {
      paint_ripple(pen, center_of(worm.cell), index, seconds)
    }
  }

  for arrow in scene.sparks {
    share = (motions[arrow.source].startled_for else continue) * 1000.0 / F64(beat_length.ms())
    paint_spark(pen, arrow.arc.at(min(share, 1.0)))
  }
}

fn paint_signs(pen: Pen, scene: Scene, cells: [Cell]) {
  for tally in scene.tallies {
    is_in_conflict = scene.clash is none and scene.rock_in_trouble() == some(tally.rock)
    paint_tally(pen, tally, cells[tally.rock], is_in_conflict)
  }

  if scene.clash is some(clash) and scene.rock_in_trouble() is some(rock) {
    paint_sign_clash(pen, cells[rock], clash)
  }
}

fn paint_labels(pen: Pen, scene: Scene, scale: F64) {
  size = (12.5 / scale).clamp(12.0, largest_name_size)
  for index, worm in scene.worms {
    paint_note(pen, worm)
    paint_name(pen, index, worm, scene.distance_from_selected(index), size)
  }
}

// Sizes both canvases, and paints the ground on the spare one.
fn Painter.prepare_canvases(edit self, reef: Reef, frame: Frame) {
  pixels = frame.canvas_size * frame.pixel_ratio
  for canvas in [@pen.canvas, @ground] {
    canvas.width = pixels.x.round().to_int_clamped(1, 8192)
    canvas.height = pixels.y.round().to_int_clamped(1, 8192)
  }

  ground_pen = @ground.get_context("2d") else return
  enter_seabed(ground_pen, reef, frame)
  paint_ground(ground_pen, reef)
  @sign_cells = reef.sign_cells()
  @ground_is_for = (reef.id, frame)
}

// CSS pixels to one of the layout's units.
fn scale_of(reef: Reef, frame: Frame) -> F64 { frame.width / size_of(reef.id.level.seabed()).x }

// From here on, the pen works in the layout's units.
fn enter_seabed(pen: Pen, reef: Reef, frame: Frame) {
  scale = frame.pixel_ratio * scale_of(reef, frame)
  corner = frame.corner * frame.pixel_ratio
  pen.set_transform(scale, 0, 0, scale, corner.x, corner.y)
  pen.line_cap = :round
  pen.line_join = :round
}
