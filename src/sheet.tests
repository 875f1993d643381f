import ./helpers { box, course_to, disk }
import ./samples { Plan }
import ./viewer

test "a sheet has the title, the friction, the task, and labels for all that it shows" {
  page =
    viewer.open(svg(course_to(4.0, -3.0, 0.25, [disk(1.0, -2.0, 0.5), box(2.0, -9.0, 3.0, -4.0)])))
  expect page.named("text").map(line => line.text)
    == ["Test", "Friction 0.25. {task}", "Start", "Finish"]

  shown = page.named("g")[0]
  expect shown.of_class("obstacle").size == 2
  expect shown.of_class("number").map(label => label.text) == ["1", "2"]
  expect shown.of_class("tick").map(label => label.text.replace(" m", "")).join(" ")
    == "-3 -2 -1 0 1 2 3 4 5 6 -4 -3 -2 -1 0"
}

test "any sheet has its circles where the course's ends are, and room to dip" (plan: Plan) {
  course = plan.race().course

  // A dot at each end shows where the grid and the obstacles put it.
  dots = [course.start, course.finish].map(end => disk(F64(end.x) / 1e6, F64(end.y) / 1e6, 0.0))
  page = viewer.open(svg(Course { ..course, obstacles: dots }))
  (posts, shown) = (page.named("circle"), page.named("g")[0])
  [left, top] = shown.numbers("transform") else panic("it's only moved")
  expect posts.map(post => post.get("id")) == ["start", "finish"]
  for i, post in posts {
    dot = shown.of_class("obstacle")[i]
    expect post.number("cx").is_near(left + dot.number("cx"), 0.051)
    expect post.number("cy").is_near(top + dot.number("cy"), 0.051)
  }

  centers = posts.map(post => Vector { x: post.number("cx"), y: post.number("cy") })
  bottom = top + shown.named("rect")[0].number("height")
  expect centers[1].y + (centers[1] - centers[0]).length() / 3.0 < bottom < page.number("height")
}
