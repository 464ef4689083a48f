// Paints one frame, from the back of the terrarium to the glass.
import browser
import ../camera { Camera }
import ../rules/climb { Climb }
import ../rules/point { Point }
import ../pose { Pose }
import ../rules/feet { Foot }
import ./gecko
import ./toes
import ./marks
import ./pen { Pen }
import ./tank

pub fn paint(pen: Pen, camera: Camera, backdrop: HTMLCanvasElement, climb: Climb) {
  pen.save()
  density = F64(pen.canvas.width) / camera.size.x
  pen.scale(density, density)
  paint_backdrop(pen, camera, backdrop, climb.glass.height)

  origin = camera.to_window(Point {})
  pen.transform(camera.zoom, 0, 0, -camera.zoom, origin.x, origin.y)
  tank.sheen(pen, climb.glass.height)
  marks.clean_patches(pen, camera, climb.glass.clean_patches)
  pose = Pose(Foot.all.map(foot => climb.hold(foot).place), 0.0)
  gecko.body(pen, pose, climb.weight, 0.0)
  for foot in Foot.all {
    toes.foot(pen, foot, pose.pads[Int(foot)], 0.0, climb.dust.on_toes(foot))
  }

  marks.droplets(pen, camera, climb.glass.droplets)
  marks.dust(pen, camera, climb.dust.on_glass)
  tank.frame(pen, camera, climb.glass.height)
  pen.restore()
}

// The plants are further away than the glass, so they slide by more slowly.
fn paint_backdrop(pen: Pen, camera: Camera, backdrop: HTMLCanvasElement, height: F64) {
  side = max(camera.size.x, camera.size.y * 1.35)
  climbed = (camera.height / height).clamp(0.0, 1.0)
  top = (camera.size.y - side) * (1.0 - climbed)
  pen.draw_image(backdrop, (camera.size.x - side) / 2.0, top, side, side)
}
