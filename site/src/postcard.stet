// A picture of the whole trail, to keep or to send to a friend.
import browser
import ./camera
import ./draw/pen { blank_sheet }
import ./draw/plants
import ./draw/scene
import ./play { Play }
import ./rules/panes { Course }
import ./rules/point { point }
import ./rules/score

const width = 1200
const height = 1600
const caption_height = 130.0

fn caption(course: Course, play: Play) -> Text {
  name = if course.pane == :daily { "{course.day}" } else { course.pane.title }
  stars = score.stars(play.climb, course.par)
  earned = if play.is_practice { "Practice" } else { "★".repeat(stars) + "☆".repeat(3 - stars) }
  "{name}  ·  {play.climb.steps()} steps  ·  {earned}"
}

pub fn download(course: Course, play: Play) {
  sheet = blank_sheet(width, height)
  size = point(F64(width), F64(height))
  whole = camera.whole_pane(size, play.climb.glass.height, 0.0, caption_height)
  backdrop = plants.new_sheet()
  plants.paint(backdrop, course.pane)
  scene.paint(sheet, whole, backdrop.canvas, play.settled())

  sheet.text_align = :center
  sheet.fill_style = "#f3f2dc"
  sheet.font = "44px Georgia, serif"
  sheet.fill_text("Three Feet on Glass", size.x / 2.0, size.y - 78.0)
  sheet.fill_style = "#ffd58a"
  sheet.font = "26px Georgia, serif"
  sheet.fill_text(caption(course, play), size.x / 2.0, size.y - 34.0)

  picture = await sheet.canvas.blob("image/png") else panic("the picture couldn't be made")
  Files.download(File([picture], "three-feet-on-glass.png", type: "image/png"))
}
