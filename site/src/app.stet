import browser
import locale
import ./camera
import ./draw/plants
import ./draw/scene
import ./rules/panes { Pane }
import ./rules/point { point }

fn animate(canvas: HTMLCanvasElement) {
  pen = canvas.get_context("2d", alpha: false) else return
  day = locale.local_date(Clock.now()) else return
  climb = Pane.long_way_up.course(day).start
  backdrop = plants.paint(1, 140.0)
  loop {
    _ = await Window.next_frame()
    (width, height) = Window.size()
    if canvas.width != width { canvas.width = width }
    if canvas.height != height { canvas.height = height }
    scene.paint(pen, camera.following(point(F64(width), F64(height)), 0.0), backdrop, climb)
  }
}

view Page() {
  <main>
    <canvas role="img" aria-label="The glass" on.mount={await animate(element)}></canvas>
  </main>
}
