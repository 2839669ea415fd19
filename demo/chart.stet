// Draws the tracks of one race, as an SVG picture on standard output.

import markup
import regatta { Course, Fix, Line, Point, Report, Settings, Weather }
import ./club { names }

const colors: List<Text> = ["#d1495b", "#00798c", "#e08e0b", "#30638e", "#8f2d8f", "#2e933c"]

fn main() {
  course = club.course()
  report = regatta.race(course, Weather { seed: 1 }, club.fleet(), Settings { tolerance: 100 })
  Console.print(chart(course, report).text())
}

data Pixel { x: Int, y: Int }

// A pixel is 10 cm, and north is up.
fn pixel(course: Course, point: Point) -> Pixel {
  Pixel { x: point.x / 100, y: (course.far_corner.y - point.y) / 100 }
}

fn chart(course: Course, report: Report) -> Html {
  var shapes: List<Html> = [draw_line(course, course.start), draw_line(course, course.finish)]
  for boat, track in report.tracks { shapes.push(draw_track(course, track, colors[boat])) }

  for buoy in course.buoys {
    at = pixel(course, buoy.position)
    shapes.push("<circle cx='{at.x}' cy='{at.y}' r='6' fill='#ff6b1a' stroke='#333'/>\n")
  }

  // Each foul is ringed in the offender's color.
  for foul in report.penalties {
    fix = report.tracks[foul.offender].first_where(fix => fix.tick == foul.tick)
      else panic("a track keeps the fixes of its fouls")
    at = pixel(course, fix.position)
    color = colors[foul.offender]
    shapes.push(
      "<circle cx='{at.x}' cy='{at.y}' r='10' fill='none' stroke='{color}' stroke-width='3'/>\n"
    )
  }

  for row, standing in report.order {
    label = "{standing.place}. {names[standing.boat]}"
    shapes.push("<text x='30' y='{45 + 28 * row}' fill='{colors[standing.boat]}'>{label}</text>\n")
  }

  (width, height) = (course.far_corner.x / 100, course.far_corner.y / 100)
  """
    <svg xmlns='http://www.w3.org/2000/svg' viewBox='0 0 {width} {height}' font-family='sans-serif' font-size='22'>
    <rect width='{width}' height='{height}' fill='#e6f2f7'/>
    {shapes}</svg>
    """
}

fn draw_line(course: Course, line: Line) -> Html {
  (from, to) = (pixel(course, line.from), pixel(course, line.to))
  "<line x1='{from.x}' y1='{from.y}' x2='{to.x}' y2='{to.y}' stroke='#555' stroke-width='2'/>\n"
}

fn draw_track(course: Course, track: [Fix], color: Str) -> Html {
  var points = ""
  for fix in track {
    at = pixel(course, fix.position)
    points.add("{at.x},{at.y} ")
  }

  "<polyline points='{points}' fill='none' stroke='{color}' stroke-width='2'/>\n"
}
