// The canvas, and the buttons that lie over its worms.
import browser
import ./game
import ./layout { Point, cell_width, center_of, size_of }
import ./paint/picture { Frame, Painter }
import ./words { describe_worm }

pub view Picture() {
  <canvas role="img" aria-label="The reef" on.mount={await animate(element)}></canvas>
}

pub view Seabed() {
  size = size_of(game.reef.id.level.seabed())

  <div class="seabed-room" role="presentation" on.click={game.select(none)}>
    <div id="seabed" role="group" aria-label="Worms" style.--shape={size.x / size.y}>
      for index, worm in game.picture.worms key index {
        center = center_of(worm.cell)
        <button
          id="worm-{index}"
          class="plain"
          aria-label={describe_worm(game.picture, index)}
          aria-pressed={game.selected == some(index)}
          style.left="{100.0 * center.x / size.x}%"
          style.top="{100.0 * center.y / size.y}%"
          style.width="{100.0 * cell_width / size.x}%"
          on.focus={game.select(index)}
          on.click={
            event.stop_propagation()
            game.press_worm(index)
          }
        ></button>
      }
    </div>
  </div>
}

// A browser wipes every canvas when its graphics process restarts.
var is_ground_wiped = false

fn animate(canvas: HTMLCanvasElement) {
  pen = canvas.get_context("2d") else return
  ground = document.create_element("canvas")
  ground.on_contextrestored(_ => @is_ground_wiped = true)
  var painter = Painter(pen, ground)
  var last_frame = await Window.next_frame()
  loop {
    now = await Window.next_frame()
    frame = measure(canvas) else continue
    if @is_ground_wiped {
      painter.forget_ground()
      @is_ground_wiped = false
    }

    // For less motion, nothing sways, and each frame is long enough for any change to be over.
    is_still = Window.matches_media("(prefers-reduced-motion: reduce)")
    painter.let_time_pass(
      game.reef,
      game.picture,
      if is_still { 10.0 } else { (now - last_frame) / 1000.0 },
    )
    painter.paint(game.reef, game.picture, frame, if is_still { 0.0 } else { now / 1000.0 })
    last_frame = now
  }
}

fn measure(canvas: HTMLCanvasElement) -> Frame? {
  outer = canvas.get_bounding_client_rect()
  inner = (try document.get_element_by_id("seabed")).get_bounding_client_rect()
  Frame {
    canvas_size: Point { x: outer.width, y: outer.height },
    corner: Point { x: inner.x - outer.x, y: inner.y - outer.y },
    width: inner.width,
    pixel_ratio: min(window.device_pixel_ratio, 3.0),
  }
}
