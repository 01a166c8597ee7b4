# shadows

A Stet package that projects flat panels onto one another from the sun or a lamp. It returns the lit and shaded parts of each panel as polygons with areas, names the panel that casts each shadow, gives whole outlines of light and shade, and adds up weighted areas over a series of lights. It's for shading studies and vector illustrations.

## Using it
Add it to your project with `stet add PATH/TO/THIS/FOLDER local/shadows`.

```stet
import local/shadows { Panel, Sample, Scene, point }

fn main() {
  scene = Scene.new([
    Panel { label: "yard", corners: [point(0, 0, 0), point(9, 0, 0), point(9, 9, 0), point(0, 9, 0)] },
    Panel { label: "sail", corners: [point(4, 4, 2), point(8, 4, 2), point(4, 8, 2)] },
  ])

  yard = scene.shade_panel("yard", :toward_sun(point(1, 0, 1)))
  for piece in yard.pieces {
    if piece.exposure is :shaded_by(blocker) {
      outline = piece.corners.map(corner => (corner.x, corner.y))
      Console.print("{blocker} shades {piece.area} at {outline}")
    }
  }

  totals = scene.panel_totals("yard", [
    Sample { light: :toward_sun(point(1, 0, 1)), weight: 3.0 },
    Sample { light: :lamp_at(point(5, 5, 6)), weight: 1.0 },
  ])

  Console.print("lit {totals.lit}, shaded {totals.shaded}")
}
```
```text
sail shades 8 at [(2, 4), (6, 4), (2, 8)]
lit 282.25, shaded 41.75
```

| Call | What it returns |
|-|-|
| `Scene.new(panels, tolerance)` | A checked scene. The tolerance is optional. |
| `scene.shade(light)` | A `Shading` for each panel: its `label`, `area` and `pieces`, with `lit_area()` and `shaded_area()`. |
| `scene.totals(samples)` | `Totals` for each panel: the sums of area times weight that are `lit`, `shaded` and `facing_away`, and in `shaded_by` one share for each label that blocks it. |
| `scene.regions(light, part)` | `Outlines` for each panel: its `label`, and the `regions` of the part that you chose. |
| `scene.shade_panel(label, light)`, `scene.panel_totals(label, samples)`, `scene.panel_regions(label, light, part)` | The same for one panel, which is much quicker if the rest are only scenery. It needs a label of its own. |

- **A panel** is flat and convex, and has a label. Its front is the side from which its corners run counterclockwise. Only the front can be lit, but both sides block light. Panels may touch or cross. To light both sides, add the panel again with its corners reversed.
- **Several panels may share a label,** such as a building's walls and roof, wherever they come in the scene. They still shade one another, and each gets its own result from the calls for every panel. A call for one panel refuses that label with `:shared_label`, and one that no panel has with `:unknown_label`.
- **A light** is `:toward_sun(direction)`, which points *at* the sun, or `:lamp_at(position)`. There's no horizon, so leave the night out of a series.
- **A lamp on a panel shines from its front.** If it touches a panel to within the tolerance, it's moved along the normal of the first one listed, until it's twice the tolerance in front. Every call then answers for a lamp in that place. **So a lamp that's meant for a panel's back has to be more than the tolerance behind it.**
- **A lamp that isn't on a panel never shines through it,** however near it is to the panel's surface or its edge.
- **A lamp that can't be moved clear is refused,** with `:lamp_on_panel` or `:lamp_on_panel_in_sample`. That's when the move wouldn't leave it more than the tolerance in front of each panel that it was on, or would put it on another, as in a room's corner or on a wall that was given both ways round.
- **A panel of any size faces a light that's more than one degree above its plane,** as seen from its middle. It faces a lower one unless tilting it by the tolerance could make it edge-on. A lamp beside it that's within the tolerance of its plane leaves it facing away.
- **A piece** is a convex polygon in space, with `corners`, an `area` and an `exposure`, which is `:lit`, `:shaded_by(label)` or `:facing_away`. A shadow that overlaps no earlier one normally comes as one piece. Other areas may take several.
- **Where shadows overlap,** the blocker that's listed first is named, by its label. So list a planned building's panels last, and its share is the shade that it adds.
- **The tolerance** is the distance that counts as 0. It decides what's flat, convex, coplanar or edge-on. The default is a billionth of the scene's size. If your coordinates were rounded, pass a few times the step, such as 0.003 for meters that were rounded to millimeters.
- **Thin shadows count, and thin gaps may not.** Whatever tolerance you pass, a shadow isn't dropped for being thin unless it's thinner than the default one. But so that seams don't leak, a shadow may take in a strip of light beside it that's narrower than your tolerance, and its corners may move by twice that. Those strips add up: a grille whose gaps are all that narrow can come out solid.
- **Rounded T-junctions can leak a little.** Where a panel's corner meets the middle of another's edge, rounding can open a seam that isn't closed. With millimeters, that lets through a few square centimeters of sun, and a lamp that's close to the seam magnifies it.
- **A warped panel** is one whose corners aren't quite in a plane, as after rounding. From any direction, its shadow covers what the fan of triangles from its first corner would, so panels that share corners leave no seam. It stays within the smallest convex shape around its corners' shadows, and is normally just that. It may take several pieces if the panel is nearly edge-on to the light, or meets the one that it shades.
- **Bad input** fails with a `Problem` that says what's wrong, and with which panel or sample.

## Whole outlines
This planning study prints a new tower's whole shadow, and the shade that it adds to an old hall's.

```stet
import local/shadows { Panel, Part, Point, Scene, point }

fn square(x: F64, y: F64, side: F64) -> List<Point> {
  [point(x, y, 0), point(x + side, y, 0), point(x + side, y + side, 0), point(x, y + side, 0)]
}

// Returns the walls and the flat roof, which all have the same label.
fn building(label: Str, feet: [Point], height: F64) -> List<Panel> {
  up = point(0, 0, height)
  walls = List.filled_by(feet.size, at => {
    (from, to) = (feet[at], feet[(at + 1) % feet.size])
    Panel { label, corners: [from, to, to + up, from + up] }
  })

  walls + [Panel { label, corners: feet.map(foot => foot + up) }]
}

fn main() {
  (tower, hall) =
    (building("tower", square(10, 10, 10), 30), building("hall", square(15, 40, 9), 9))
  scene = Scene.new(tower + hall + [Panel { label: "ground", corners: square(0, 0, 99) }])

  for (title, part) in [("whole", Part.cast_by(["tower"])), ("added", Part.added_by(["tower"]))] {
    for region in scene.panel_regions("ground", :toward_sun(point(0, -1, 1)), part) {
      ring = region.outer.map(corner => (corner.x.round_to(3), corner.y.round_to(3)))
      Console.print("{title}: {region.area.round_to(3)} in {ring}, {region.holes.size} holes")
    }
  }
}
```
```text
whole: 400 in [(20, 10), (20, 50), (10, 50), (10, 10)], 0 holes
added: 350 in [(20, 10), (20, 40), (15, 40), (15, 50), (10, 50), (10, 10)], 0 holes
```

| Part | What its regions cover |
|-|-|
| `:lit` | What the lit pieces do. |
| `:shaded` | What the shaded pieces do, whoever casts them. |
| `:cast_by(labels)` | Every place that those panels hide from the light, even where others do too. |
| `:added_by(labels)` | The shade that would be lit without those panels. |

- **A region** has an `outer` ring, any `holes`, and an `area` that leaves them out. Regions come largest first, as do a region's holes. Places that share a length of border are in one region. Those that meet only at points are in separate ones, and so is an island in a hole.
- **A ring** is a list of corners in space, starting anywhere. An outer ring runs the same way around as the panel, and a hole runs the other way. It never crosses or touches itself, but a hole may touch the outer ring, or another hole, at a point. It has no corner where it runs straight on. On a warped panel it keeps those where it bends in space.
- **A list** may be in any order, and so may the scene, give or take the narrow gaps that may close. A label stands for all the panels that have it. A repeated label counts once, an empty list gives no regions, and an unknown label is refused. The whole scene still sets the tolerance, and moves or refuses a lamp.
- **A panel that faces away has no regions,** and none shades itself or a coplanar neighbor, even if they're listed.

### Limits of the joining
Here the *precision* is the default tolerance, or yours if that's smaller. A larger tolerance closes only the gaps that it closes between pieces.
- **Borders may move by a few times the precision.** A shadow or a gap that's up to 2.5 times that wide may vanish, or leave its two sides touching. So a needle can be cut short, where it's that thin, by much more than its width.
- **Where many borders crowd within that distance of one another,** their moves can add up. The rings are still simple, and the tests allow six times the precision.
- **Each call is joined by itself.** So the lit and shaded regions' common border may differ by that much, and so may their total area from the panel's.
- **A corner that touches another ring's edge** is on it to within about a quarter of the precision, and may be on either side. A program that tests polygons exactly may need to snap them first.
- **On a warped panel,** a place is only fixed to within the warp, and the order of the cuts decides where. A low light magnifies that, so two parts' borders, or a border and a piece's, may differ by more there.

## The demo
It prints a patio's hours of sun and what takes the rest, or draws it under the sun and under a lamp, with each shadow's outline.

    stet build demo/main.stet -o tmp/demo
    tmp/demo
    tmp/demo svg > tmp/patio.svg

## Speed
A town or a tree canopy of 10,000 panels takes about 0.15 s for each light, on one core. Time grows with the square of the count when one panel has thousands of corners, or thousands of parallel shadows that are listed in order: 10,000 louvers take 0.5 s, and 50,000 take 12 s or more. So it does for a round wall whose panels are in order. With 10,000, its ground takes 0.2 s, or 1 to 3 s if it has a roof of as many corners. bench/ and test/ have these scenes.

It also grows that way when thousands of panels each have thousands of others in or near their light. `shade` takes about 5 s for 10,000 long louvers that are turned off the axes, and 15 s for a stack of 10,000 sheets. A warped panel of 10,000 corners takes about 1 s when it's edge-on.

In a low sun, that town's ground has some 360,000 pieces. Its regions take about 1.5 times as long as those do, and its added shade 2 to 3 times. In the other lights and scenes that were tried, they took up to about 4 times as long.

## What's proved
The proofs say that no piece is lost or repeated, and that shade has a blocker. **They don't say that a lit place can see the light,** so a missing shadow would break none of them. rules.stet and terms/ have the rules in full.

These hold for every call of `shade` or `shade_panel` that succeeds. A lamp that was moved counts as being in its new place.
- **Each panel gets a result,** in order and with its label.
- **No piece is lost or repeated.** The panel's outline is cut in two, again and again, and each half is either cut again or returned, exactly once. There are two exceptions. A part whose area comes out as 0 or less is left out. And several shaded parts may be joined into one, if a check on that call finds the same area to within rounding.
- **A shaded piece has the label of a panel that's in the way.** Part of that blocker is between the light and the shaded panel, give or take rounding and twice the shaded panel's warp. The piece was cut to the edges of the blocker's shadow, on its far side from the light, and oversteps each edge by the tolerance at most. For a warped blocker, or under a lamp, this may hold of one triangle of its fan instead.
- **A panel never shades itself or a coplanar neighbor.** Two panels are coplanar if all the corners of either one are within the tolerance of the other's plane.
- **A panel that faces away is one unlit piece,** with the panel's whole outline. One that faces the light is never `:facing_away`, unless a lamp is within the tolerance of its plane, or the light is at most one degree up and tilting the panel by the tolerance could make it edge-on.

And of the other calls:
- **The totals count each light once.** `totals` gives a result for each panel, in order. Each total, there or from `panel_totals`, is the sum of area times weight over the pieces that `shade` gives for each light in turn. A label's share is that sum over all the pieces that name it.
- **Pieces and totals move a lamp by the same rule,** to the front of the first panel that it's found to be on. Finding all the panels that it's on, in order, is only tested, as is the move for regions.
- **A light or a weight is refused just when it's out of range,** or is a lamp that the move doesn't take clear of the panels that were found.
- **A call for one panel refuses its label just when that's unknown or shared,** so it never picks among several. `shade_panel` and `panel_totals` answer for the one panel that has the label. That `panel_regions` outlines that panel is only tested. A label in a list is refused just when it's unknown.
- **A scene that's accepted** has no coordinate out of range, and has the tolerance that you passed. Each panel's outline has only corners that you gave, all within the tolerance of its plane. That it keeps all the corners that it needs is only tested.
- **`regions` gives a result for each panel,** in order and with its label. There and from `panel_regions`, the regions come largest first, going by their `area`. That each ring has three corners or more is checked on every call.
- **There are no regions on a panel that faces away.** A panel has regions of shade only if another one rises in front of it and isn't coplanar. For cast or added shade, that one's label has to be in the list, so an empty list gives none. What the regions do cover, and their areas, are only tested.
- **Every call ends, and no index is out of range.** Only `regions` and `panel_regions` can panic, if a check on their own work fails, such as that the borders settle and each ring closes. No test has made one fail. This assumes that memory doesn't run out, and that there's stack for `Scene.new` and the regions, which recurse once each time that they halve the panels or a rectangle.

## Where the proofs stop
The arithmetic is in floats. The proofs say which formulas are used and what's done with their answers, but not how much rounding moves them. They rely on Stet's own library, and take these as the package works them out, right or wrong:
- A panel's plane, edges and warp, and the planes of its fan's triangles.
- Which of a panel's corners bound its shadow, unless it's a triangle, or the light sees its outline turn the same way at every corner that you gave.
- The default tolerance, and whether a lamp touches a panel.
- A point's height above a plane, and a polygon's area.

## What's only tested
- **That a lit piece can see the light.** No proof says that every blocker is found, or that an overlap goes to the first one listed.
- **That the cuts land where they should,** so that the pieces are convex, have the right areas and cover each place once.
- **That a lamp never shines through a panel that it's on or near,** and that every panel that it's on is found. Lamps within a few tolerances of a flat or warped roof are compared with rays.
- **That corners which nearly repeat, or lie along an edge, lose no shadow,** whether the panel casts it or receives it. Random roofs are tried at the origin and at map coordinates, rounded to 3 to 10 decimals.
- **That a warped panel's shadow covers its fan's,** and stays within its corners' shadows.
- **How far a shadow reaches at a sharp tip,** where the planes of two edges stay close together.
- **That panels which were coplanar before rounding don't shade each other,** where that's more than the proved rule says, as for narrow slats that cross. In a light that's as low as their tilt, they can.
- **That `Scene.new` accepts just the flat, convex panels,** and works out their planes. Every outline of five corners on a small grid is compared with an exact model. Rounded ones with extra corners near a sharp tip have to be accepted, and refused if they're dented there or double back.
- **That the regions enclose just the chosen part, once,** with rings that are simple, run the right way along its border and don't run straight on at a corner. So it's also only tested that added shade lies within cast shade, and that within the shaded part. Scenes on a grid are compared with an exact model, turned and at map coordinates. Random ones, some warped and some crowded with slivers, are compared with their pieces.
- **That panels may share a label, and that this changes only the names in the answers.** Random scenes are compared with the same ones with a label for each panel: their pieces, their shares, and the regions of a list.
- Which `Problem` a refusal gives, such as shared or unknown, and `lit_area` and `shaded_area`.

For the first two, random scenes are compared with a separate model that follows single rays. Others have a tolerance from the caller and are disturbed by about that much. There, a lit place may be inside a shadow by no more than twice the blocker's warp, and never inside its fan's. A shaded one may be outside the line of an edge, of the panel or of its fan, by no more than twice the warp plus the tolerance. A lone panel's shadow has to cover its corners' shadows, and reach no more than twice the tolerance beyond them. Closed surfaces, map coordinates and rounded input are checked for leaks.
