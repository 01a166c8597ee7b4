# Notes

## Open questions about the spec
- **Where shadows overlap, which blocker is named?** The spec doesn't say. It's the one that comes first in the caller's list, which needn't be the one nearest the light.
- **How close is "coplanar"?** Floats can't put two tilted panels exactly in one plane, so each scene has a tolerance, which the caller may set.
- **Is a narrow gap a seam or a real opening?** The coordinates can't say. A strip of light beside a shadow may be closed if it's narrower than both the tolerance and half of that shadow, even where many such strips add up.
- **Which side of a panel is its front?** The one from which its corners run counterclockwise. Both sides block light.
- **What is weighted in the totals?** Area, by the caller's weight for each light. The angle at which the light arrives isn't counted.

## Rules that must always hold
1. A panel's pieces cover it once: no gap, and no place counted twice, however shadows overlap.
2. A place that's called lit can see the light.
3. Every shaded piece on a panel that faces the light names a panel that really is between it and the light.
4. A panel never shades itself or a coplanar neighbor.
5. A panel that faces away from the light is wholly unlit, and one that faces it by more than the tolerance is never said to face away.
6. The totals are the weighted sums of the pieces' areas, with no light left out or counted twice.
7. Input that makes no geometric sense is refused, and never given a plausible answer.

## Other rules that a user would notice
- A light in a panel's plane, to within the tolerance, leaves it `:facing_away`. The panel still casts its thin shadow.
- A lamp that's within the tolerance of a panel shines to both sides of it, and of any coplanar ones.
- A panel that reaches no further than the tolerance in front of another doesn't shade it. If moving their corners by the tolerance could make them parallel, only the part that's in the way is measured, so slats that cross in one plane don't shade each other.
- A panel that's no thicker than the tolerance is refused, and so is the whole scene.
- Repeated corners, and corners where an outline doesn't turn, are accepted and left out of the pieces. An outline that doubles back along an edge by more than the tolerance is refused.
- A panel's lit pieces come first, and then the shaded ones in the order of their blockers.
- Coordinates have to be within ±1e50, and the sun's direction needs one of at least 1e-50, so that products fit in a float. Weights run from 0 to 1e50.
- The tolerance is never under 1e-13 of the largest coordinate, or under 1e-50. The default rises to meet that, and a smaller one from the caller is refused.
