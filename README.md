# shadows

This Stet package works out where shadows fall, and returns them as polygons with areas. You give it flat panels in space, and the sun or a lamp. It tells you which parts of each panel are lit, which are shaded, and by what. It can also outline a building's whole shadow, and add up the light over a day or a year. It's for shading studies and vector illustrations.

To use it, run `stet add PATH/TO/THIS/FOLDER local/shadows` in your project. Each example below is a whole program, which you can save as src/main.stet and start with `stet run src/main.stet`.

## Finding the shade on a panel
This program hangs a sail over a yard. It prints the sail's shadow under one sun, and then the yard's lit and shaded areas summed over two lights, of which the first counts three times.

```stet
import local/shadows { Panel, Sample, Scene, point }

fn main() {
  scene = Scene.new([
    Panel { label: "yard", corners: [point(0, 0, 0), point(9, 0, 0), point(9, 9, 0), point(0, 9, 0)] },
    Panel { label: "sail", corners: [point(4, 4, 2), point(8, 4, 2), point(4, 8, 2)] },
  ])

  yard = scene.shade_panel("yard", :toward_sun(point(1, 0, 1)))
  for piece in yard.pieces {
    if piece.exposure is :shaded_by(blocker) {
      outline = piece.corners.map(corner => (corner.x, corner.y))
      Console.print("{blocker} shades {piece.area} at {outline}")
    }
  }

  totals = scene.panel_totals("yard", [
    Sample { light: :toward_sun(point(1, 0, 1)), weight: 3.0 },
    Sample { light: :lamp_at(point(5, 5, 6)), weight: 1.0 },
  ])

  Console.print("lit {totals.lit}, shaded {totals.shaded}")
}
```
```text
sail shades 8 at [(2, 4), (6, 4), (2, 8)]
lit 282.25, shaded 41.75
```

## Outlining a new building's shadow
This planning study prints a new tower's whole shadow, and then just the shade that it adds to an old hall's.

```stet
import local/shadows { Panel, Part, Point, Scene, point }

fn square(x: F64, y: F64, side: F64) -> List<Point> {
  [point(x, y, 0), point(x + side, y, 0), point(x + side, y + side, 0), point(x, y + side, 0)]
}

// Returns the walls and the flat roof, which all have the same label.
fn building(label: Str, feet: [Point], height: F64) -> List<Panel> {
  up = point(0, 0, height)
  walls = List.filled_by(feet.size, at => {
    (from, to) = (feet[at], feet[(at + 1) % feet.size])
    Panel { label, corners: [from, to, to + up, from + up] }
  })

  walls + [Panel { label, corners: feet.map(foot => foot + up) }]
}

fn main() {
  (tower, hall) =
    (building("tower", square(10, 10, 10), 30), building("hall", square(15, 40, 9), 9))
  scene = Scene.new(tower + hall + [Panel { label: "ground", corners: square(0, 0, 99) }])

  for (title, part) in [("whole", Part.cast_by(["tower"])), ("added", Part.added_by(["tower"]))] {
    for region in scene.panel_regions("ground", :toward_sun(point(0, -1, 1)), part) {
      ring = region.outer.map(corner => (corner.x.round_to(3), corner.y.round_to(3)))
      Console.print("{title}: {region.area.round_to(3)} in {ring}, {region.holes.size} holes")
    }
  }
}
```
```text
whole: 400 in [(20, 10), (20, 50), (10, 50), (10, 10)], 0 holes
added: 350 in [(20, 10), (20, 40), (15, 40), (15, 50), (10, 50), (10, 10)], 0 holes
```

## Running the demo
The demo prints how many hours of sun a patio gets, and what takes the rest. With the argument `svg`, it draws the patio under the sun and under a lamp. Run these in this package's folder:

    stet build demo/main.stet -o tmp/demo
    tmp/demo
    tmp/demo svg > tmp/patio.svg

## The calls
| Call | What it returns |
|-|-|
| `Scene.new(panels, tolerance)` | A checked scene. The tolerance is optional. |
| `scene.shade(light)` | A `Shading` for each panel: its `label`, `area` and `pieces`, with `lit_area()` and `shaded_area()`. |
| `scene.totals(samples)` | `Totals` for each panel: the sums of area times weight that are `lit`, `shaded` and `facing_away`, and in `shaded_by` one share for each label that blocks it. |
| `scene.regions(light, part)` | `Outlines` for each panel: its `label`, and the `regions` of the part that you chose. |
| `scene.shade_panel(label, light)`, `scene.panel_totals(label, samples)`, `scene.panel_regions(label, light, part)` | The same for one panel, which is much quicker if the rest are only scenery. That panel needs a label of its own. |

Bad input fails with a `Problem` that says what's wrong, and with which panel or sample.

### Panels and lights
- **A panel** is flat and convex, and has a label. Its front is the side from which its corners run counterclockwise. Only the front can be lit, but both sides block light. To light both sides, add the panel again with its corners reversed. Panels may touch or cross.
- **Several panels may share a label,** such as a building's walls and roof, wherever they come in the scene. They still shade one another, and each gets its own result from the calls for every panel. A call for one panel refuses that label with `:shared_label`, and one that no panel has with `:unknown_label`.
- **A light** is `:toward_sun(direction)`, which points *at* the sun, or `:lamp_at(position)`. There's no horizon, so leave the night out of a series.
- **The tolerance** is the distance that counts as 0. It decides what's flat, convex, in the same plane as another panel, or edge-on to the light. The default is a billionth of the scene's size. If your coordinates were rounded, pass a few times the step, such as 0.003 for meters that were rounded to millimeters.

### Pieces and totals
- **A piece** is a convex polygon in space, with `corners`, an `area` and an `exposure`, which is `:lit`, `:shaded_by(label)` or `:facing_away`. A panel's pieces cover it once. A shadow that overlaps no earlier one normally comes as one piece, and other areas may take several.
- **Where shadows overlap,** the blocker that's listed first is named. So if you list a planned building's panels last, its share is the shade that it adds.
- **The totals** weigh each area by the weight that you gave its light, such as the hours that it stands for. They don't count the angle at which the light arrives.

### Regions
The regions join the pieces into whole outlines. You choose which part of a panel to outline:

| Part | What its regions cover |
|-|-|
| `:lit` | What the lit pieces do. |
| `:shaded` | What the shaded pieces do, whoever casts them. |
| `:cast_by(labels)` | Every place that those panels hide from the light, even where others do too. |
| `:added_by(labels)` | The shade that would be lit without those panels. |

- **A region** has an `outer` ring, any `holes`, and an `area` that leaves them out. Regions come largest first, as do a region's holes. Places that share a length of border are in one region. Those that meet only at points are in separate ones, and so is an island in a hole.
- **A ring** is a list of corners in space, starting anywhere. An outer ring runs the same way around as the panel, and a hole runs the other way. A ring never crosses or touches itself, but a hole may touch the outer ring, or another hole, at a point. A ring has no corner where it runs straight on, though on a warped panel it keeps those where it bends in space.
- **A list of labels** may be in any order, and so may the scene, give or take the narrow gaps that may close. A label stands for all the panels that have it. A repeated label counts once, an empty list gives no regions, and an unknown label is refused. The whole scene still sets the tolerance, and moves or refuses a lamp.
- **A panel that faces away has no regions.** No panel shades itself or a neighbor in its own plane, even if they're listed.

### Lamps on panels
- **A lamp on a panel shines from its front.** If it touches a panel to within the tolerance, it's moved straight out from the first one listed, until it's twice the tolerance in front. Every call then answers for a lamp in that place. **So a lamp that's meant for a panel's back has to be more than the tolerance behind it.**
- **A lamp that can't be moved clear is refused,** with `:lamp_on_panel` or `:lamp_on_panel_in_sample`. That happens if the move wouldn't leave it more than the tolerance in front of each panel that it was on, or would put it on another, as in a room's corner or on a wall that was given both ways round.
- **A lamp that isn't on a panel never shines through it,** however near it is to the panel's surface or its edge.

## Limits
Most of these come from rounded coordinates and a tolerance of your own. The last two sections apply to any scene.

### Gaps and thin shadows
- **Thin shadows count, and thin gaps may not.** Whatever tolerance you pass, a shadow isn't dropped for being thin unless it's thinner than the default one. But so that seams don't leak, a shadow may take in a strip of light beside it that's narrower than your tolerance, and its corners may move by twice that.
- **Those strips add up,** and may close even where no other shadow is near. With a tolerance of 3 mm, a grille of 8 mm bars and 2 mm gaps lets no light through, and a shadow a few millimeters wide can gain a fifth.
- **A cover that's within the tolerance casts no shadow.** With 3 mm, a floor is wholly lit under a rug that's 2 mm above it.
- **A rounded joint can leak a little.** Where a panel's corner meets the middle of another's edge, rounding can open a seam that isn't closed. With millimeters, that lets through a few square centimeters of sun, and a lamp that's close to the seam magnifies it.
- **A hairline gap can let square meters of light onto a wall that has a lamp on it,** because that lamp shines almost along the wall. With a tolerance of 3 mm, a partition that's 6 m from the lamp and touches the wall shades 9 square meters of it. If it stands 1 mm off, it shades 5.4.

### Low lights and small panels
- **A light that's one degree up or less may not count.** A panel of any size faces a light that's more than one degree above its plane, as seen from its middle. It faces a lower one unless tilting it by the tolerance could make it edge-on. A lamp beside it that's within the tolerance of its plane leaves it facing away.
- **A sensor that's a few tolerances wide, at the foot of a slope, can be called lit in a low sun.** The tolerance could tilt so small a panel until it's parallel to the slope, so the slope is taken for a neighbor in its plane. With 3 mm, a sensor of 1 cm that's 3 cm from the foot of a 22° roof gets all of a sun that's 3° up behind that roof.

### Warped panels
A warped panel is one whose corners aren't quite in a plane, as after rounding. Its *fan* is the triangles that join its first corner to each of its edges.
- **Its shadow covers its fan's,** from any direction, so panels that share corners leave no seam. The shadow stays within the smallest convex shape around its corners' shadows, and is normally just that. It may take several pieces if the panel is nearly edge-on to the light, or meets the one that it shades.
- **A place on it is only fixed to within the warp.** A low light magnifies that, so there the borders of two parts' regions, or of a region and a piece, may differ by more than the next section says.

### The borders of regions
Here the *precision* is the default tolerance, or yours if that's smaller. A larger tolerance closes only the gaps that it closes between pieces.
- **Rounded scenes can have specks among their regions, so filter by area before counting them.** Where two buildings overlap with their walls in one plane, `:added_by` may give a few square centimeters where there should be none. `:shaded` can have a stray speck too.
- **Borders may move by a few times the precision.** A shadow or a gap that's up to 2.5 times that wide may vanish, or leave its two sides touching. So a needle can be cut short, where it's that thin, by much more than its width.
- **Where many borders crowd within that distance of one another,** their moves can add up. The rings still don't cross or touch themselves, and the tests allow six times the precision.
- **Each call works out its borders by itself.** So the lit and shaded regions' common border may differ by that much, and so may their total area from the panel's.
- **A corner that touches another ring's edge** is on it to within about a quarter of the precision, and may be on either side. A program that tests polygons exactly may need to snap them first.

### The range of numbers
Coordinates have to be within ±1e50, and the sun's direction needs one of at least 1e-50. Weights run from 0 to 1e50. The tolerance is never under 1e-13 of the largest coordinate, or under 1e-50. The default rises to meet that, and a smaller one of yours is refused.

### Speed
A town or a tree canopy of 10,000 panels takes about 0.15 s for each light, on one core. In a low sun, that town's ground has some 360,000 pieces. Its regions take about 1.5 times as long as those do, and its added shade 2 to 3 times. In the other scenes that were tried, regions took up to about 4 times as long as pieces.

Some scenes are slower, and their time grows with the square of their size:
- **One panel may have thousands of corners.** A warped one of 10,000 takes about 1 s when it's edge-on.
- **Thousands of shadows may lie side by side, and be listed in order.** 10,000 louvers take 0.5 s, and 50,000 take 12 s or more. The ground under a round wall of 10,000 panels takes 0.2 s, or 1 to 3 s if it has a roof of as many corners.
- **Thousands of panels may each have thousands of others in or near their light.** `shade` takes about 5 s for 10,000 long louvers that are turned off the axes, and 15 s for a stack of 10,000 sheets.

**Round shadows that nearly coincide give very many pieces.** A hundred round floor slabs of 360 corners, stacked under a high sun, put some 400,000 on the ground, and take 6 to 8 s.

## What's proved
Stet's prover checks these statements for every input. In short, no piece is lost or repeated, and all shade has a blocker. **It isn't proved that a lit place can see the light,** so a missing shadow would break no proof.

These hold whenever `shade` or `shade_panel` succeeds. A lamp that was moved counts as being in its new place.
- **Each panel gets a result,** in order and with its label.
- **No piece is lost or repeated.** The pieces come from cutting the panel in two, again and again, and each part is either cut again or returned, exactly once. There are two exceptions. A part whose area comes out as 0 or less is left out. And several shaded parts may be joined into one, if a check on that call finds the same area to within rounding.
- **A shaded piece has the label of a panel that's in the way.** Part of that blocker is between the light and the shaded panel, give or take rounding and twice the shaded panel's warp. The piece is on the blocker's far side from the light, was cut to the edges of its shadow, and oversteps each by the tolerance at most. For a warped blocker, or under a lamp, this may hold of one triangle of its fan instead.
- **A panel never shades itself or a neighbor in its plane.** Two panels are in one plane if all the corners of either are within the tolerance of the other's plane.
- **A panel that faces away is one unlit piece,** with the panel's whole outline. One that faces the light is never `:facing_away`, unless a lamp is within the tolerance of its plane, or the light is at most one degree up and tilting the panel by the tolerance could make it edge-on.

These hold of the other calls:
- **The totals count each light once.** `totals` gives a result for each panel, in order. Each total, there or from `panel_totals`, is the sum of area times weight over the pieces that `shade` gives for each light. A label's share is that sum over the pieces that name it.
- **Pieces and totals move a lamp by the same rule,** to the front of the first panel that it's found to be on.
- **A light or a weight is refused just when it's out of range,** or is a lamp that the move doesn't take clear of the panels that were found.
- **A call for one panel refuses its label just when that's unknown or shared.** `shade_panel` and `panel_totals` answer for the one panel that has the label. A label in a list is refused just when it's unknown.
- **A scene that's accepted** has no coordinate out of range, and has the tolerance that you passed. Each panel's outline has only corners that you gave, all within the tolerance of its plane.
- **`regions` gives a result for each panel,** in order and with its label. There and from `panel_regions`, the regions come largest first, going by their `area`. That each ring has three corners or more is checked on every call.
- **A panel that faces away has no regions.** A panel has regions of shade only if another one rises in front of it and isn't in its plane. For cast or added shade, that one's label has to be in your list, so an empty list gives none.
- **Every call ends, and no index is out of range.** Only the two calls for regions can panic. They would if a check on their own work failed, such as that each ring closes, and no test has made one fail. This assumes that memory and the stack don't run out.

The proofs stop short in two ways. They say which formulas are used and what's done with the answers, but not how far the rounding of floats moves those. And they trust Stet's own library, and some of what the package works out, right or wrong:
- They trust each panel's plane, middle, edges and warp, and the planes of its fan's triangles.
- They trust the choice of which corners bound a panel's shadow, unless it's a triangle, or looks plainly convex from the light at every corner that you gave.
- They trust the default tolerance, the test of whether a lamp touches a panel, a point's height above a plane, and a polygon's area.

## What's only tested
- **A lit place can see the light, and an overlap goes to the first blocker.** Random scenes are compared with a separate model that follows single rays. Closed surfaces, map coordinates and rounded input are checked for leaks.
- **The pieces are convex, have the right areas, and cover each place once.** The same random scenes check that.
- **A tolerance moves a shadow's edge only a little.** In random scenes that are disturbed by about the tolerance, a lit place may be inside a shadow by twice the blocker's warp at most, and never inside its fan's. A shaded place may be outside the line of an edge, of the panel or its fan, by that plus the tolerance. A lone panel's shadow has to cover its corners' shadows, and reach no more than twice the tolerance beyond them, even at a sharp tip.
- **A warped panel's shadow covers its fan's,** and stays within its corners' shadows.
- **A lamp never shines through a panel that it's on or near.** Lamps within a few tolerances of a flat or warped roof are compared with rays. It's also only tested that all the panels that a lamp is on are found, in order, and that the calls for regions move it as the others do.
- **Corners that nearly repeat, or lie along an edge, lose no shadow,** whether the panel casts it or receives it. Random roofs are tried at the origin and at map coordinates, rounded to 3 to 10 decimals.
- **Panels that were in one plane before rounding don't shade each other,** even narrow slats that cross, which the proof doesn't cover. In a light that's as low as their tilt, they can.
- **`Scene.new` accepts just the flat, convex panels,** finds their planes, and keeps all the corners that they need. Every outline of five corners on a small grid is compared with an exact model. Rounded ones with extra corners near a sharp tip have to be accepted, and refused if they're dented there or double back.
- **The regions enclose just the chosen part of the panel that you asked for, once, and have the right areas.** Their rings run the right way along its border, don't cross or touch themselves, and turn at each corner. So added shade lies within cast shade, and that within the shaded part. Scenes on a grid are compared with an exact model, turned and at map coordinates. Random ones, some warped and some crowded with slivers, are compared with their pieces.
- **Sharing a label changes only the names in the answers.** Random scenes are compared with the same ones with a label for each panel.
- **Each refusal gives the right `Problem`,** and `lit_area` and `shaded_area` add up the right pieces.

## Working on the package
NOTES.md has the rules that must always hold, and the finer ones that this page leaves out. To check a change, run `stet prove --thorough` and then `stet test --thorough --scripts`.

| Where | What's there |
|-|-|
| shadows.stet | Everything that a caller can use |
| face.stet, convexity.stet, fan.stet | A checked panel and its measurements |
| layout.stet, casting.stet, silhouette.stet, shadow.stet | Finding the blockers, and the shadow that each one casts |
| mosaic.stet, shading.stet, series.stet | Cutting a panel into pieces, and adding those up |
| outlining.stet, joining/ | Joining pieces into regions |
| rules.stet, terms/ | The proved statements in full. They stay apart from the code, even where they look like it |
| tests/ | Tests by subject, with shared code in helpers/ and the separate models in models/ |
| bench/, test/ | The benchmark, and the scripts that run large scenes |
