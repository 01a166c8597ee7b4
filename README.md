# shadows

A Stet package that projects flat panels onto one another from the sun or a lamp. It returns the lit and shaded parts of each panel as polygons with areas, names the panel that casts each shadow, and adds up weighted areas over a series of lights. It's for shading studies and vector illustrations.

## Using it
Add it to your project with `stet add PATH/TO/THIS/FOLDER local/shadows`.

```stet
import local/shadows { Panel, Sample, Scene, point }

fn main() {
  scene = Scene.new([
    Panel { label: "yard", corners: [point(0, 0, 0), point(9, 0, 0), point(9, 9, 0), point(0, 9, 0)] },
    Panel { label: "sail", corners: [point(4, 4, 2), point(8, 4, 2), point(4, 8, 2)] },
  ])

  yard = scene.shade_panel("yard", :toward_sun(point(1, 0, 1)))
  for piece in yard.pieces {
    if piece.exposure is :shaded_by(blocker) {
      outline = piece.corners.map(corner => (corner.x, corner.y))
      Console.print("{blocker} shades {piece.area} at {outline}")
    }
  }

  totals = scene.panel_totals("yard", [
    Sample { light: :toward_sun(point(1, 0, 1)), weight: 3.0 },
    Sample { light: :lamp_at(point(5, 5, 6)), weight: 1.0 },
  ])

  Console.print("lit {totals.lit}, shaded {totals.shaded}")
}
```
```text
sail shades 8 at [(2, 4), (6, 4), (2, 8)]
lit 282.25, shaded 41.75
```

| Call | What it returns |
|-|-|
| `Scene.new(panels, tolerance)` | A checked scene. The tolerance is optional. |
| `scene.shade(light)` | A `Shading` for each panel: its `label`, `area` and `pieces`, with `lit_area()` and `shaded_area()`. |
| `scene.totals(samples)` | `Totals` for each panel: the sums of area times weight that are `lit`, `shaded` and `facing_away`, and each blocker's share in `shaded_by`. |
| `scene.shade_panel(label, light)`, `scene.panel_totals(label, samples)` | The same for one panel, which is much quicker if the rest are only scenery. |

- **A panel** is flat and convex, and has a label of its own. Its front is the side from which its corners run counterclockwise. Only the front can be lit, but both sides block light. Panels may touch or cross. To light both sides, add the panel again with its corners reversed.
- **A light** is `:toward_sun(direction)`, which points *at* the sun, or `:lamp_at(position)`. There's no horizon, so leave the night out of a series.
- **A piece** is a convex polygon in space, with `corners`, an `area` and an `exposure`, which is `:lit`, `:shaded_by(label)` or `:facing_away`. A shadow that overlaps no earlier one normally comes as one piece. Other regions may take several.
- **Where shadows overlap,** the blocker that's listed first is named. So list a planned building last, and its share is the shade that it adds.
- **The tolerance** is the distance that counts as 0. It decides what's flat, convex, coplanar or edge-on. The default is a billionth of the scene's size. If your coordinates were rounded, pass a few times the step, such as 0.003 for meters that were rounded to millimeters.
- **Thin shadows count, and thin gaps may not.** Whatever tolerance you pass, a shadow is only lost if it's thinner than the default one, or than its blocker's own warp. But a strip of light beside a shadow may be closed if it's narrower than your tolerance, so that seams don't leak. Those strips add up: a grille whose gaps are all that narrow can come out solid.
- **Bad input** fails with a `Problem` that says what's wrong, and with which panel or sample.

## The demo
It prints a patio's hours of sun and what takes the rest, or draws it under the sun and under a lamp.

    stet build demo/main.stet -o tmp/demo
    tmp/demo
    tmp/demo svg > tmp/patio.svg

## Speed
A town or a tree canopy of 10,000 panels takes about 0.15 s for each light, on one core. Time grows with the square of the count when one panel has thousands of corners, or thousands of parallel shadows that are listed in order: 10,000 louvers take 0.6 s, and 50,000 take 17 s. bench/ has these scenes.

## What's proved
These hold for every call of `shade` or `shade_panel` that returns:
- A shaded piece names another panel of the scene, which reaches in front of the shaded one. So a panel never shades itself.
- A panel never shades a coplanar neighbor, which means that either one's corners are all within the tolerance of the other's plane.
- A panel that faces away is one unlit piece, with the panel's whole outline.
- `shade` gives one result for each panel, in order and with its label.

The proofs take each panel's plane and outline as `Scene.new` worked them out. Working them out is only tested.

## What's only tested
- That the pieces cover each panel once, that lit pieces can see the light, and that a named blocker really is in the way. Random scenes are compared with a separate model that follows single rays. Closed surfaces, map coordinates and rounded input are checked for leaks.
- The areas, the totals and the refusal of bad input.

The arithmetic is in floats, so outlines are right to about the tolerance. Indexes inside the package are checked at run time.
