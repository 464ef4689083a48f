// Paints one frame, from the back of the terrarium to the glass.
import browser
import ../camera { Camera }
import ../rules/point { Point }
import ../play { Play }
import ../rules/feet { Foot }
import ./gecko
import ./guide
import ./toes
import ./trail
import ./moth
import ./marks
import ./pen { Pen }
import ./tank

pub fn paint(pen: Pen, camera: Camera, backdrop: HTMLCanvasElement, play: Play) {
  climb = play.climb

  // The backdrop covers everything, but it's blank while the browser has lost its graphics.
  pen.clear_rect(0, 0, pen.canvas.width, pen.canvas.height)
  pen.save()
  density = F64(pen.canvas.width) / camera.size.x
  pen.scale(density, density)
  paint_backdrop(pen, camera, backdrop, climb.glass.height)

  origin = camera.to_window(Point {})
  pen.transform(camera.zoom, 0, 0, -camera.zoom, origin.x, origin.y)
  tank.sheen(pen, climb.glass.height)
  marks.clean_patches(pen, camera, climb.glass.clean_patches)
  trail.paint(pen, camera, climb, play.overview())
  guide.contact(pen, play)
  moth.paint(pen, play)
  paint_gecko(pen, play)
  marks.droplets(pen, camera, climb.glass.droplets)
  marks.dust(pen, camera, climb.dust.on_glass)
  tank.frame(pen, camera, climb.glass.height)
  guide.aim(pen, play)
  pen.restore()
}

fn paint_gecko(pen: Pen, play: Play) {
  pose = play.pose()
  gecko.body(pen, pose, play.climb.weight, play.seconds)
  for index, pad in pose.pads {
    foot = Foot.all[index]
    toes.foot(pen, foot, pad, play.peel(foot), play.climb.dust.on_toes(foot))
  }
}

// The plants are further away than the glass, so they slide by more slowly. In a narrow window
// they're squeezed a little, or the leaves at the sides would all be cut off.
fn paint_backdrop(pen: Pen, camera: Camera, backdrop: HTMLCanvasElement, pane_height: F64) {
  height = max(camera.size.x * 1.03, camera.size.y * 1.35)
  width = (camera.size.x * 1.2).clamp(height * 0.55, height)
  climbed = (camera.height / pane_height).clamp(0.0, 1.0)
  top = (camera.size.y - height) * (1.0 - climbed)
  pen.draw_image(backdrop, (camera.size.x - width) / 2.0, top, width, height)
}
