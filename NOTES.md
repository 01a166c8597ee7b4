# Notes

## Open questions about the spec
None.

## Rules that must always hold
1. A panel's pieces cover it once: no gap, and no place counted twice, however shadows overlap.
2. A place that's called lit can see the light. That holds wherever the scene is, and light never gets through a panel because it's warped, has corners close together, or has a lamp on it or just clear of it. But rule 4 comes first: a lamp on a panel lights a coplanar one just behind it, and what's coplanar is judged for a whole warped panel, not for each triangle of its fan.
3. Every shaded piece on a panel that faces the light has the label of a panel that really is between it and the light. Where shadows overlap, that's the first one listed, which needn't be the one nearest the light.
4. A panel never shades itself or a coplanar neighbor.
5. A panel that faces away from the light is wholly unlit, and one that faces it is never said to face away. However small it is, it faces a light that's more than one degree above its plane, unless that's a lamp within the tolerance of the plane.
6. The totals are the weighted sums of the pieces' areas, with no light left out or counted twice.
7. Input that makes no geometric sense is refused, and never given a plausible answer.
8. The regions enclose just the chosen part, each place once, in rings that are closed and simple and run only along its border. So the lit and shaded regions together cover a panel that faces the light, and one that faces away has none. Added shade lies within the same list's cast shade, and that lies within the shaded part, give or take the narrow gaps that may close. This rule and rule 2 hold of regions to within the distance that README.md lets their borders move.
9. Sharing a label never changes where the light falls: those panels shade each other as any others do, and each keeps its own place in the order. In a panel's totals, and in a list for cast or added shade, a label stands for all the panels that have it. A call for one panel never picks among them.

## Other rules that a user would notice
- A lamp is on a panel if it's within the tolerance of its plane, and no further than that outside any edge. Beyond a sharp tip, it also has to be within twice the tolerance of the panel's bounding box.
- A lamp that's refused is reported with the first listed panel that it's on. One that would be moved out of range is a bad light.
- A panel's middle, from which a light's angle is measured, is the mean of its corners, without repeats. A panel that's `:facing_away` because the tolerance could make it edge-on casts its thin shadow all the same.
- A panel that reaches no further than the tolerance in front of another doesn't shade it. If moving their corners by the tolerance could make them parallel, only the part that's in the way is measured, so slats that cross in one plane don't shade each other.
- A warped panel in a light so low that part of it is turned away is shaded triangle by triangle, so it may come in more pieces.
- A panel that's no thicker than the tolerance is refused, and so is the whole scene.
- Repeated corners, and corners where an outline doesn't turn, are accepted and left out of the pieces. An outline that doubles back along an edge by more than the tolerance is refused.
- At a sharp tip, an outline's two sides may cross, so long as each corner is within the tolerance of its own edge.
- A flat panel that's edge-on to a lamp, to within the default tolerance, may still cast a shadow if the lamp is near it. That may come in a piece for each triangle of its fan.
- A panel's lit pieces come first, and then the shaded ones in the order of their blockers.
- A call for one panel refuses a shared label even if those panels would all give the same answer, or the series is empty.
- An unknown label in a list is refused, even if the panel faces away. A bad light or sample is reported first, then a panel's label that's unknown or shared, and then the list's first unknown label.
- Regions or holes of the same area come in the same order on every run.
- A panel that's hardly wider than the distance that regions' borders may move is joined more finely, so that it still has regions.
