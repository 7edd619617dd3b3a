// A drawing as a picture, on a square from -500 to 500 with y running down.
import markup
import ./drawing { Shape }

pub fn render(shapes: [Shape]) -> Text {
  elements = shapes.map(shape => element(shape))
  picture: Html = """
    <svg xmlns="http://www.w3.org/2000/svg" viewBox="-500 -500 1000 1000">{elements}</svg>
    """

  picture.text()
}

fn element(shape: Shape) -> Html {
  match shape {
    :circle(c) => """
      <circle cx="{c.center.x}" cy="{c.center.y}" r="{c.radius}" fill="{c.color}"/>
      """
    :square(s) => {
      corner = 0 - s.size / 2
      placement = "translate({s.center.x} {s.center.y}) rotate({s.angle})"
      """
        <rect x="{corner}" y="{corner}" width="{s.size}" height="{s.size}" transform="{placement}" fill="{s.color}"/>
        """
    }
    :line(l) => """
      <line x1="{l.from.x}" y1="{l.from.y}" x2="{l.to.x}" y2="{l.to.y}" stroke-width="{l.width}" stroke="{l.color}"/>
      """
  }
}
