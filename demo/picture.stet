// Draws a scene's pieces and its shadows' outlines as SVG, as they're seen from above the
// southeast.

import markup
import shadows { Light, Piece, Point, Region, Scene, point }

import ./patio

pub fn draw(scene: Scene) -> Html {
  bulb = point(4, 1.6, 2.3)
  (x, y) = on_page(bulb)
  """
    <svg xmlns="http://www.w3.org/2000/svg" viewBox="0 0 1000 470" font-family="sans-serif" text-anchor="middle">
    <rect width="1000" height="470" fill="white"/>
    <g>{view(scene, patio.sun_at(10.5))}<text x="250" y="455">The sun at 10:30</text></g>
    <g transform="translate(500 0)">{view(scene, :lamp_at(bulb))}
    <circle cx="{x}" cy="{y}" r="6" fill="white" stroke="#d9730d" stroke-width="2"/>
    <text x="250" y="455">A lamp</text></g>
    </svg>
    """
}

fn view(scene: Scene, light: Light) -> List<Html> {
  (panels, shaded) = (patio.panels(), scene.regions(light, :shaded))
  var paths = List<Html>()
  for at, shading in scene.shade(light) {
    corners = panels[at].corners
    is_level = corners.all(corner => corner.z == corners[0].z)
    (bright, dark) = if is_level { ("#fff0c4", "#8e9cc0") } else { ("#f6c98b", "#74739e") }

    // The pieces of one color go in one path, so that no seams show between them.
    lit = outlines(shading.pieces.filter(piece => piece.exposure is :lit))
    unlit = outlines(shading.pieces.filter(piece => piece.exposure is not :lit))
    paths.push("""
      <path d="{lit}" fill="{bright}"/><path d="{unlit}" fill="{dark}"/>
      <path d="{rings(shaded[at].regions)}" fill="none" stroke="#3d4a8a" stroke-linejoin="round"/>
      <path d="{outline(corners)}" fill="none" stroke="#2f3650" stroke-linejoin="round"/>
      """)
  }

  paths
}

fn outlines(pieces: [Piece]) -> Text { pieces.map(piece => outline(piece.corners)).join("") }

fn rings(regions: [Region]) -> Text {
  regions.flat_map(region => [outline(region.outer)] + region.holes.map(outline)).join("")
}

fn outline(corners: [Point]) -> Text {
  places = corners.map(corner => {
    (x, y) = on_page(corner)
    "{x},{y}"
  })

  "M{places.join(" ")}Z"
}

fn on_page(place: Point) -> (F64, F64) {
  x = 25.0 + 46.0 * place.x + 34.0 * place.y
  y = 310.0 + 19.0 * place.x - 26.0 * place.y - 50.0 * place.z
  (x.round_to(2), y.round_to(2))
}
