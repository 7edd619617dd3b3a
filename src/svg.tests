import colors
import ./drawing { Circle, Line, Square }
import ./values { Point }

test "each shape becomes an element, in order" {
  (a, b, color) = (Point { x: 1, y: 2 }, Point { x: 3, y: -4.5 }, colors.rgb(255, 0, 0))
  picture = render([
    :circle(Circle { node: 1, center: a, radius: 5, color }),
    :square(Square { node: 2, center: a, size: 6, angle: 45, color }),
    :line(Line { node: 3, from: a, to: b, width: 7, color }),
  ])

  expect picture.contains(
    `<circle cx="1" cy="2" r="5" fill="#ff0000"/>`
      + `<rect x="-3" y="-3" width="6" height="6" transform="translate(1 2) rotate(45)" fill="#ff0000"/>`
      + `<line x1="1" y1="2" x2="3" y2="-4.5" stroke-width="7" stroke="#ff0000"/>`
  )
}
