# Reviews

## 2027-01-09, of aa2f6f2
I found three bugs. None is in the shared labels.

### What I tried
- 36,000 random scenes of boxes, gabled houses and triangles on a grid, with many ties and shared labels, under suns and lamps. They were plain, turned, at map coordinates, and rounded to millimeters or to 32-bit floats. I compared the pieces and all four kinds of regions with a separate model that follows rays, and the totals with the pieces. Nothing differed, and nothing panicked.
- 6,000 rounded houses with one label, on level or sloping ground. Each cast one region with no holes.
- Lone panels with a repeated corner, or an extra one along an edge, against the hull of their corners' shadows. That found bugs 1 and 2.
- Spheres, terrain, cones, towers, lattices and stacks of up to 10,000 panels, for time. That found bug 3.

### Bugs
In 1 and 2, the ground is the square of side 100 around (500000, 5000000, 0), facing up, and there's one other panel. The areas are from `shade_panel` on the ground, and the `:cast_by` regions agree with them.

**1. At map coordinates, a corner that repeats to within rounding can erase a panel's shadow.**
- Input: the default tolerance, the sun toward (1, 1, 1), and this triangle, whose closing corner is a nanometer from its first: (500000, 5000000, 3), (500000.72, 5000000.35, 2.4), (499999.9, 5000000.03, 2.33), (499999.99999999953, 4999999.999999999, 3).
- Right answer: 0.19125 is shaded. NOTES.md accepts repeated corners, and its rule 2 says that a lit place can see the light. The program gives that without the last corner, or with the scene moved to the origin.
- What it did: it accepted the scene and **shaded nothing**. A tolerance of 0.003 gives the same.
- It can lose part of a shadow too. With the sun toward (1, 2, 2), take (500000, 5000000, 3), (499999.44, 5000000.14, 2.18), (499999.91, 5000000.63, 2.16), (500000, 5000000.000000001, 3), where the last y is just the next float. It shaded 0.0818, and should shade 0.26865.
- Of 40,000 tilted triangles from 0.2 to 2 m across with such a corner, 333 were off by over 1%, and 40 of those by over 99%.

**2. At map coordinates, a short edge on a finely rounded panel cuts off part of its shadow.**
- Input: a tolerance of 0.000003, as README.md advises for six decimals, or the default. The sun is toward (0, -2, 1). The panel is a roof of 10 by 5 with an extra corner on its top edge, 0.01 mm from the end: (500000, 5000000, 3), (499990.225814, 4999997.886877, 3), (499991.071063, 4999993.977203, 6), (500000.845239, 4999996.090323, 6), (500000.845249, 4999996.090326, 6).
- Right answer: 18.6451 is shaded, which is the hull of the corners' shadows (rules 2 and 9). The program gives that without the fourth corner, at the origin, or with a tolerance of 0.003.
- What it did: it shaded **14.4887**, and called the other 4.16 lit.
- About 1 in 17 such roofs lost over 0.001, at random headings and suns. The worst loss in 800 was 0.51 with the corner 0.1 mm from the end, and 0.048 at 1 mm.

**3. A finely divided round wall takes over a minute for one light, if its panels are listed in order.**
- Input: ground from 0 to 100 in x and y, and a ring of n upright panels, 10 high and facing outward. Panel i runs from the angle 2πi/n to 2π(i+1)/n, on a circle of radius 20 around (50, 50). Call `shade_panel` on the ground, with the sun toward (0.3, -1, 0.8).
- Right answer: seconds at most. README.md says that time grows with the square of the count in its bad cases, and gives 0.6 s for 10,000 shadows that are listed in order. The same 10,000 panels take **0.09 s** when they're shuffled, with the same areas and about as many pieces.
- What it did: 0.6 s for n = 2,000, 4.2 s for 4,000, and **75 s** for 10,000, which is the cube of the count. With a flat roof on it, that's 110 s.

### For the owner to decide
These are as README.md or NOTES.md says, but each could hurt a user without warning.
- **Narrow gaps add up.** With a tolerance of 0.003, a grille of 8 mm bars and 2 mm gaps lets no light through. The truth is 20%.
- **A cover within the tolerance casts no shadow.** With 0.003, a panel 2 mm under another is wholly lit. The default tolerance can do that too: with a ground 10,000 km across, it's 14 mm, and a panel that's 10 mm under another is wholly lit.
- **A lamp just behind a panel jumps to its front.** With 0.003, a lamp 2 mm under a slab that faces up lights the story above, and leaves its own room dark.
- **Rounding can give added shade as specks.** Where two rounded buildings overlap with walls in one plane, `:added_by` may have extra regions of a few square centimeters, or one where there should be none. A caller who counts regions, or asks whether there are any, has to filter by area.

README.md doesn't mention that round panels whose shadows nearly coincide give very many pieces. A hundred floor slabs of 360 corners, listed from the bottom up, put 400,000 on the ground and take 6 s for one high sun.

I couldn't get the leak that README.md describes at a rounded T-junction, in 400 tries.

## 2027-01-09, second review, of 05a735f
I found two more bugs. The code hasn't changed since the review above, so its three still stand.

### What I tried
I called the package from a separate project, and left out the scenes of buildings that the last review covered.
- 30,000 random scenes of slivers, ovals and panels with extra corners, compared with a separate model that follows rays. They had suns down to a billionth of a radian, lamps up to 1e12 away, scales from 1e-38 to 1e37, the least tolerance, and rounding to millimeters or centimeters. The regions' areas always agreed with the pieces', and nothing panicked. That found bug 2, and the first point for the owner.
- 6,000 furnished rooms with a lamp on a wall, floor or ceiling, each turned, moved to map coordinates and rounded. I compared those with the plain room. No light got out. That found the second point for the owner.
- Lamps on rounded, sloping roofs, with the default tolerance and the advised one. That found bug 1.
- Twisted towers, domes, terrain, colonnades, spokes, fences and grass of up to 10,000 panels, for time, in pieces and regions. The only slow ones were those whose shadows cross millions of times: 4,000 stacked squares that are each turned a little take 28 s and give 2.7 million pieces, and 4,000 crossing cables take over 45 s.
- The demo's study and picture, which both ran.

### Bugs
**1. With the default tolerance, a lamp on a slightly warped panel can shine right through it.**
- Input: the default tolerance, and ground from -50 to 50 in x and y, at z = 0, facing up. There's one other panel, a roof that's rounded to six decimals: (-5.702149, -0.943655, 3.121672), (3.746894, -4.217122, 3.121672), (4.76607, 1.779651, 7.121672), (-1.84826, 4.071077, 7.121672). The lamp is a point in the middle part of that roof, rounded the same way: (-0.899594, 1.918751, 5.972872).
- Right answer: 4212.54 of the ground is shaded, since the lamp is just behind the roof, by a little more than the tolerance. If it counted as on the roof, that would be 5787.45. Either way the roof hides one side (NOTES.md's rules 2, 8 and 9). The program gives 4212.54 with the lamp a micrometer lower, and 5787.46 with it a micrometer higher.
- What it did: it accepted the scene and the lamp, and **shaded nothing**. `shade_panel` and `panel_totals` have all 10,000 lit, and `:cast_by` the roof has no regions.
- That happened for 553 of the 36,762 such roofs that it accepted, at random headings. It didn't in 20,000 at map coordinates with a tolerance of 0.000003, which README.md advises for six decimals. But nothing tells a caller who leaves the tolerance out.
- At map coordinates it's rarer, 2 in 20,000. Center the ground on (500000, 5000000, 0), and take the roof (500001.121809, 5000005.780524, 3.713763), (499994.650121, 4999998.157057, 3.713763), (499999.871369, 4999995.036391, 7.713763), (500004.401552, 5000000.372817, 7.713763), with the lamp at (499998.792016, 5000001.047905, 4.571558). It shaded nothing, and should shade 3898.11.

**2. A rounded convex panel can be refused as not convex, if it has an extra corner near a sharp tip.**
- Input: a tolerance of 0.003, and one panel at z = 0: (0.935, 0.784), (0.93, 0.783), (-9.011, -0.258), (-8.919, -1.128). That's a triangle 10 m long with a tip of 5°, and an extra corner on one edge, 5 mm from the tip, all rounded to millimeters.
- Right answer: it's accepted. It was convex before rounding, and that's the tolerance that README.md advises. The extra corner is 0.5 mm from its edge, and takes the outline across the other edge by under 0.1 mm. README.md says that the tolerance decides what's convex, and NOTES.md accepts corners along an edge. The panel is accepted without that corner.
- What it did: `Scene.new` **refused the whole scene** with `:not_convex`, at each tolerance from 0.001 to 0.005.
- At random headings, it refused 8% of those triangles, and 1% with a tip of 10°. With a tip of 2° and the corner 1 cm from it, it refused 10%. It refused none with a tip of 15° or more, or with the corner 2 cm away or more.

### For the owner to decide
These follow from what README.md or NOTES.md says, but each could hurt a user without warning.
- **A small sensor can get full sun behind a large slope.** Take a tolerance of 0.003, a sensor from 0 to 0.01 in x and y at z = 0, facing up, and a roof at (0.04, -5, 0), (10.04, -5, 4), (10.04, 5, 4), (0.04, 5, 0). With the sun toward (1, 0, 0.05), about 3° up, the sensor is wholly lit, though the roof rises 4 m at 22° between them. That's NOTES.md's rule for panels that the tolerance could make parallel, which takes in steep ones when a panel is only a few tolerances wide. With 0.03, the same goes for a sensor of 10 cm that's 30 cm from the roof.
- **A lamp on a wall turns a hairline gap into square meters of light on that wall.** Take a tolerance of 0.003, a wall from 0 to 10 in x and 3 high, at y = 0, facing +y, and a lamp on it at (1, 0, 2). A partition of the same height at x = 7 shades 9 of the wall if it touches it, and 5.4 if it starts at y = 0.001. Rounding alone added up to 2 square meters of light in the rooms above. README.md warns of a lamp that's close to the seam, but this one is 6 m away.
- **Rounding can give `:shaded` a stray speck too,** and not only `:added_by`. A tower of 10,000 triangles on sloping ground, rounded to millimeters and lit by a lamp, had a second region of 1e-9 square meters.
