// Pieces of SVG that both pictures use. Here y runs down.
import markup
import ./geometry { Point, point }

pub const width = 1280.0
pub const height = 720.0

pub const weight_color = "#e8772e"
pub const buoyancy_color = "#2b8fdb"

pub fn document(title: Str, body: Html) -> Text {
  page: Html = """
    <svg xmlns="http://www.w3.org/2000/svg" viewBox="0 0 {width} {height}" font-family="Helvetica, Arial, sans-serif" stroke-linejoin="round">
    <title>{title}</title>
    {body}
    </svg>
    """
  page.xml() + "\n"
}

// A tenth of a unit is finer than the eye can see. Adding 0 turns -0 into 0.
pub fn short(number: F64) -> F64 { number.round_to(1) + 0.0 }

// Returns the data of a path that joins the points.
pub fn line(points: [Point]) -> Text {
  "M" + points.map(at => "{short(at.x)} {short(at.y)}").join(" ")
}

// `anchor` is start, middle or end.
pub fn text(at: Point, words: Str, size: Int, color: Str, anchor: Str = "start") -> Html {
  """
    <text x="{short(at.x)}" y="{short(at.y)}" font-size="{size}" fill="{color}" text-anchor="{anchor}">{words}</text>

    """
}

pub fn dot(at: Point, radius: F64, color: Str) -> Html {
  """
    <circle cx="{short(at.x)}" cy="{short(at.y)}" r="{radius}" fill="{color}"/>

    """
}

pub fn placed(at: Point, content: Html) -> Html {
  "<g transform='translate({short(at.x)} {short(at.y)})'>{content}</g>\n"
}

// Shows the world's `target` at `on_page`, with `scale` units to a metre.
pub data Camera { target: Point, on_page: Point, scale: F64 }

pub fn Camera.show(self, at: Point) -> Point {
  @on_page + point(at.x - @target.x, @target.y - at.y).scale(@scale)
}

pub fn Camera.line(self, points: [Point]) -> Text { line(points.map(at => @show(at))) }
