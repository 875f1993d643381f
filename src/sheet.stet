// The still SVG file that students draw on.
import markup
import ./courses { Course }
import ./geometry { Vector }
import ./layout { View, header_height, inner_width, margin, page_width }
import ./scene

const task =
  "Draw your fastest slide as one unbroken line from Start to Finish, without touching an obstacle."

pub fn svg(course: Course) -> Text {
  dip = Vector { x: 0.0, y: course.start.offset_to(course.finish).length() / 3.0 }
  lowest = (course.finish.vector() - dip).nearest_point() else panic("the board has room to dip")
  view = View.around([course.start, course.finish, lowest])
  height = header_height + view.height + margin

  // A drawing is measured by the posts, so they aren't rounded. They're directly on the page, as an
  // editor's strokes will be.
  corner = Vector { x: margin, y: header_height }
  start = corner + view.exact_pixel(course.start.vector())
  finish = corner + view.exact_pixel(course.finish.vector())
  page: Html = """
    <svg xmlns='http://www.w3.org/2000/svg' width='{page_width}' height='{height}' viewBox='0 0 {page_width} {height}'>
    <title>{course.title}</title>
    {scene.style}
    <clipPath id='view'><rect width='{inner_width}' height='{view.height}'/></clipPath>
    <rect width='{page_width}' height='{height}' fill='#f3f5f8'/>
    <text class='title' x='{margin}' y='44'>{course.title}</text>
    <text class='note' x='{margin}' y='68'>Friction {layout.label(course.friction)}. {task}</text>
    <g transform='translate({corner.x} {corner.y})' clip-path='url(#view)'>
    <rect width='{inner_width}' height='{view.height}' fill='#fff'/>
    {scene.draw_empty(course, view)}
    </g>
    {scene.posts(start, finish)}
    </svg>

    """

  page.xml()
}
