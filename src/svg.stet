// Writes the elements of an SVG whose unit is a millimeter, each on a line of its own.
import markup
import ./palette
import ./shape { Circle, Frame, Place, Segment }

// `pixel` is the length that one pixel shows, and `letter` is the font's size.
pub fn document(page: Frame, pixel: F64, letter: F64, parts: [Html]) -> Html {
  (width, height) = ((page.width / pixel).round(), (page.height / pixel).round())
  """
    <svg xmlns="http://www.w3.org/2000/svg" width="{width}" height="{height}" viewBox="{mm(page.left)} {mm(page.top)} {mm(page.width)} {mm(page.height)}" font-family="sans-serif" font-size="{mm(letter)}">
    {parts}</svg>

    """
}

pub fn rectangle(frame: Frame, color: Str) -> Html {
  "<rect x=\"{mm(frame.left)}\" y=\"{mm(frame.top)}\" width=\"{mm(frame.width)}\" height=\"{mm(frame.height)}\" fill=\"{color}\"/>\n"
}

pub fn disk(circle: Circle, color: Str) -> Html {
  Circle { center: at, radius } = circle
  "<circle cx=\"{mm(at.x)}\" cy=\"{mm(at.y)}\" r=\"{mm(radius)}\" fill=\"{color}\"/>\n"
}

pub fn line(segment: Segment, color: Str, width: F64) -> Html {
  Segment { start, end } = segment
  "<line x1=\"{mm(start.x)}\" y1=\"{mm(start.y)}\" x2=\"{mm(end.x)}\" y2=\"{mm(end.y)}\" stroke=\"{color}\" stroke-width=\"{mm(width)}\"/>\n"
}

pub fn caption(at: Place, text: Str) -> Html {
  "<text x=\"{mm(at.x)}\" y=\"{mm(at.y)}\" fill=\"{palette.ink}\">{text}</text>\n"
}

pub fn mm(length: F64) -> Text { length.to_fixed(3).without_trailing_zeros() }
