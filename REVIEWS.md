# Reviews

## 2027-01-09, of aa2f6f2
I found three bugs. None is in the shared labels.

### What I tried
- 36,000 random scenes of boxes, gabled houses and triangles on a grid, with many ties and shared labels, under suns and lamps. They were plain, turned, at map coordinates, and rounded to millimeters or to 32-bit floats. I compared the pieces and all four kinds of regions with a separate model that follows rays, and the totals with the pieces. Nothing differed, and nothing panicked.
- 6,000 rounded houses with one label, on level or sloping ground. Each cast one region with no holes.
- Lone panels with a repeated corner, or an extra one along an edge, against the hull of their corners' shadows. That found bugs 1 and 2.
- Spheres, terrain, cones, towers, lattices and stacks of up to 10,000 panels, for time. That found bug 3.

### Bugs
In 1 and 2, the ground is the square of side 100 around (500000, 5000000, 0), facing up, and there's one other panel. The areas are from `shade_panel` on the ground, and the `:cast_by` regions agree with them.

**1. At map coordinates, a corner that repeats to within rounding can erase a panel's shadow.**
- Input: the default tolerance, the sun toward (1, 1, 1), and this triangle, whose closing corner is a nanometer from its first: (500000, 5000000, 3), (500000.72, 5000000.35, 2.4), (499999.9, 5000000.03, 2.33), (499999.99999999953, 4999999.999999999, 3).
- Right answer: 0.19125 is shaded. NOTES.md accepts repeated corners, and its rule 2 says that a lit place can see the light. The program gives that without the last corner, or with the scene moved to the origin.
- What it did: it accepted the scene and **shaded nothing**. A tolerance of 0.003 gives the same.
- It can lose part of a shadow too. With the sun toward (1, 2, 2), take (500000, 5000000, 3), (499999.44, 5000000.14, 2.18), (499999.91, 5000000.63, 2.16), (500000, 5000000.000000001, 3), where the last y is just the next float. It shaded 0.0818, and should shade 0.26865.
- Of 40,000 tilted triangles from 0.2 to 2 m across with such a corner, 333 were off by over 1%, and 40 of those by over 99%.

**2. At map coordinates, a short edge on a finely rounded panel cuts off part of its shadow.**
- Input: a tolerance of 0.000003, as README.md advises for six decimals, or the default. The sun is toward (0, -2, 1). The panel is a roof of 10 by 5 with an extra corner on its top edge, 0.01 mm from the end: (500000, 5000000, 3), (499990.225814, 4999997.886877, 3), (499991.071063, 4999993.977203, 6), (500000.845239, 4999996.090323, 6), (500000.845249, 4999996.090326, 6).
- Right answer: 18.6451 is shaded, which is the hull of the corners' shadows (rules 2 and 9). The program gives that without the fourth corner, at the origin, or with a tolerance of 0.003.
- What it did: it shaded **14.4887**, and called the other 4.16 lit.
- About 1 in 17 such roofs lost over 0.001, at random headings and suns. The worst loss in 800 was 0.51 with the corner 0.1 mm from the end, and 0.048 at 1 mm.

**3. A finely divided round wall takes over a minute for one light, if its panels are listed in order.**
- Input: ground from 0 to 100 in x and y, and a ring of n upright panels, 10 high and facing outward. Panel i runs from the angle 2πi/n to 2π(i+1)/n, on a circle of radius 20 around (50, 50). Call `shade_panel` on the ground, with the sun toward (0.3, -1, 0.8).
- Right answer: seconds at most. README.md says that time grows with the square of the count in its bad cases, and gives 0.6 s for 10,000 shadows that are listed in order. The same 10,000 panels take **0.09 s** when they're shuffled, with the same areas and about as many pieces.
- What it did: 0.6 s for n = 2,000, 4.2 s for 4,000, and **75 s** for 10,000, which is the cube of the count. With a flat roof on it, that's 110 s.

### For the owner to decide
These are as README.md or NOTES.md says, but each could hurt a user without warning.
- **Narrow gaps add up.** With a tolerance of 0.003, a grille of 8 mm bars and 2 mm gaps lets no light through. The truth is 20%.
- **A cover within the tolerance casts no shadow.** With 0.003, a panel 2 mm under another is wholly lit. The default tolerance can do that too: with a ground 10,000 km across, it's 14 mm, and a panel that's 10 mm under another is wholly lit.
- **A lamp just behind a panel jumps to its front.** With 0.003, a lamp 2 mm under a slab that faces up lights the story above, and leaves its own room dark.
- **Rounding can give added shade as specks.** Where two rounded buildings overlap with walls in one plane, `:added_by` may have extra regions of a few square centimeters, or one where there should be none. A caller who counts regions, or asks whether there are any, has to filter by area.

README.md doesn't mention that round panels whose shadows nearly coincide give very many pieces. A hundred floor slabs of 360 corners, listed from the bottom up, put 400,000 on the ground and take 6 s for one high sun.

I couldn't get the leak that README.md describes at a rounded T-junction, in 400 tries.
