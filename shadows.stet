// Projects flat panels onto one another from a distant or nearby light, and returns the lit and
// shaded parts of each as polygons with areas.

pub module

must only panic explicitly
must terminate

import ./bounds { Bounds }
import ./face { Face }
import ./joining/join
import ./layout { Layout }
import ./light as lights
import ./mounting { place }
import ./outlining { outline_face }
import ./polygon
import ./problem { is_in_range, largest_number }
import ./rules {
  are_positions_of, count_labeled, is_outline_of, is_valid_sample, is_within_limits,
  keeps_the_region_rules, keeps_the_rules,
}
import ./series { place_samples }
import ./shading { shade_face }
import ./terms/mounts { all_as_placed, as_placed, is_accepted }
import ./terms/sums { are_totals_of }

// A position or a direction, with the fields x, y and z. It's std's `vectors.Vec3<F64>`.
pub type Point = polygon.Point

// `:toward_sun(direction)` is a distant light. The direction points at it, and may have any length.
// `:lamp_at(position)` is a point that shines in all directions. If it's on a panel, it's moved
// to that panel's front.
pub type Light = lights.Light

// What one light does to one panel: its `label`, its `area` and the `pieces` that cover it once.
pub type Shading = shading.Shading

// A convex part of a panel, with its `exposure`, `corners` and `area`.
pub type Piece = shading.Piece

// `:lit`, `:shaded_by(label)` or `:facing_away`.
pub type Exposure = shading.Exposure

// A `light` and its `weight`, which is 1 by default.
pub type Sample = series.Sample

// A panel's `lit`, `shaded` and `facing_away` areas, weighted and summed over a series of lights,
// and the share of each label that blocks it in `shaded_by`.
pub type Totals = series.Totals

// What to outline. `:lit` and `:shaded` are what those pieces cover. `:cast_by(labels)` is every
// place that those panels hide from the light, and `:added_by(labels)` is what would be lit without
// them. A label stands for all the panels that have it.
pub type Part = outlining.Part

// A connected part of a panel, with its `outer` ring, its `holes` and its `area`.
pub type Region = join.Region

// A panel's `label`, and the `regions` of the part that was chosen.
pub type Outlines = outlining.Outlines

// Why some input was refused.
pub type Problem = problem.Problem

pub fn point(x: F64, y: F64, z: F64) -> Point { Point { x, y, z } }

// A flat, convex polygon. Its front is the side from which its corners run counterclockwise. Only
// the front can be lit, but both sides block light. Several panels may share a label.
pub data Panel { label: Text, corners: List<Point> }

// Panels that have been checked, and are ready for any number of lights.
pub type Scene {
  layout: Layout,
  // The positions of the faces that have each label.
  positions: Map<Text, List<Size>>,
}
  claim is_index_of(@positions, @layout.faces)

spec fn is_index_of(positions: Map<Text, List<Size>>, faces: [Face]) -> Bool {
  (every label, group in positions {
    group.size > 0
      and group.size == count_labeled(label, faces)
      and every at in group { at < faces.size and faces[at].label == label }
  }) and every at, face in faces { positions.get(face.label) is some(group) and group.has(at) }
}

// Checks the panels. The default tolerance is a billionth of the scene's size, which suits
// coordinates that were computed. For ones that were rounded, pass a few times the rounding step.
pub fn Scene.new(panels: [Panel], tolerance: F64? = none) -> Scene fails Problem {
  claim never panics except ["deep recursion"]
  claim terminates
  claim if succeeds {
    result.layout.faces.size == panels.size and every at, panel in panels {
      result.layout.faces[at].label == panel.label
        and is_outline_of(result.layout.faces[at], panel.corners, result.tolerance())
    }
  }

  claim if succeeds and tolerance is some(given) { result.tolerance() == given }
  claim if succeeds {
    every panel in panels {
      every corner in panel.corners { is_within_limits(corner) }
    }
  }

  for panel in panels {
    if not panel.corners.all(is_in_range) { fail :corner_out_of_range(panel.label) }
  }

  corners = panels.flat_map(panel => panel.corners)
  extent = if corners.is_empty() { Bounds.around([Point.zero()]) } else { Bounds.around(corners) }
  least = max(extent.rounding_error(), 1.0 / largest_number)
  standard = max(extent.diagonal() * 1e-9, least)
  chosen = tolerance else standard
  if not (least <= chosen <= largest_number) { fail :bad_tolerance(least) }

  var faces = List<Face>(), positions = Map<Text, List<Size>>()
  for panel in panels {
    invariant is_index_of(positions, faces)

    positions.get_or_insert(panel.label, []).push(faces.size)
    faces.push(Face.new(faces.size, panel.label, panel.corners, chosen))
  }

  Scene { layout: Layout.new(faces, chosen, min(chosen, standard)), positions }
}

// Returns the distance up to which two things count as touching.
pub fn Scene.tolerance(self) -> F64 { @layout.tolerance }

// Divides every panel into lit and unlit pieces. The results are in the order of the panels.
pub fn Scene.shade(self, light: Light) -> List<Shading> fails Problem {
  spec faces = @layout.faces
  spec source = as_placed(@layout, light)

  claim never panics
  claim terminates
  claim succeeds == is_accepted(@layout, light)
  claim if succeeds {
    result.size == faces.size and every at, shading in result {
      keeps_the_rules(shading, faces[at], source, faces, @tolerance())
        and identical(shading, shade_face(@layout, faces[at], source))
    }
  }

  placed = @place_light(light)
  @layout.faces.map(receiver => shade_face(@layout, receiver, placed))
}

// Like `shade`, for just one panel, whose label mustn't be shared. The others only block the light,
// which is much less work.
pub fn Scene.shade_panel(self, label: Str, light: Light) -> Shading fails Problem {
  spec faces = @layout.faces
  spec source = as_placed(@layout, light)

  claim never panics
  claim terminates
  claim succeeds == (is_accepted(@layout, light) and count_labeled(label, faces) == 1)
  claim if succeeds {
    result.label == label and any receiver in faces {
      keeps_the_rules(result, receiver, source, faces, @tolerance())
        and identical(result, shade_face(@layout, receiver, source))
    }
  }

  placed = @place_light(light)
  shade_face(@layout, @face_labeled(label), placed)
}

// Adds up each panel's areas over a series of lights. The results are in the order of the panels.
pub fn Scene.totals(self, samples: [Sample]) -> List<Totals> fails Problem {
  spec sources = all_as_placed(@layout, samples)

  claim never panics
  claim terminates
  claim succeeds == every sample in samples { is_valid_sample(@layout, sample) }
  claim if succeeds {
    result.size == @layout.faces.size
      and every at, totals in result { are_totals_of(totals, @layout, @layout.faces[at], sources) }
  }

  placed = place_samples(@layout, samples)
  @layout.faces.map(receiver => @totals_of_face(receiver, placed))
}

// Like `totals`, for just one panel, whose label mustn't be shared.
pub fn Scene.panel_totals(self, label: Str, samples: [Sample]) -> Totals fails Problem {
  spec sources = all_as_placed(@layout, samples)

  claim never panics
  claim terminates
  claim succeeds
    == (count_labeled(label, @layout.faces) == 1
      and every sample in samples { is_valid_sample(@layout, sample) })
  claim if succeeds {
    result.label == label
      and any receiver in @layout.faces { are_totals_of(result, @layout, receiver, sources) }
  }

  placed = place_samples(@layout, samples)
  @totals_of_face(@face_labeled(label), placed)
}

// Outlines a part of every panel. The results are in the order of the panels.
pub fn Scene.regions(self, light: Light, part: Part) -> List<Outlines> fails Problem {
  spec faces = @layout.faces
  spec source = as_placed(@layout, light)

  claim terminates
  claim succeeds
    == (is_accepted(@layout, light) and every listed in part.labels() { @positions.has(listed) })
  claim if succeeds {
    result.size == faces.size and every at, outlines in result {
      outlines.label == faces[at].label
        and keeps_the_region_rules(outlines.regions, faces[at], source, part, faces, @tolerance())
    }
  }

  placed = @place_light(light)
  listed = @positions_of(part.labels())
  var found = List<Outlines>()
  for receiver in @layout.faces {
    regions = outline_face(@layout, receiver, placed, part, listed)
    found.push(Outlines { label: receiver.label, regions })
  }

  found
}

// Like `regions`, for just one panel, whose label mustn't be shared.
pub fn Scene.panel_regions(self, label: Str, light: Light, part: Part) -> List<Region>
    fails Problem {
  spec faces = @layout.faces
  spec source = as_placed(@layout, light)

  claim terminates
  claim succeeds
    == (is_accepted(@layout, light)
      and count_labeled(label, faces) == 1
      and every listed in part.labels() { @positions.has(listed) })
  claim if succeeds {
    any receiver in faces {
      receiver.label == label
        and keeps_the_region_rules(result, receiver, source, part, faces, @tolerance())
    }
  }

  placed = @place_light(light)
  receiver = @face_labeled(label)
  outline_face(@layout, receiver, placed, part, @positions_of(part.labels()))
}

fn Scene.place_light(self, light: Light) -> Light fails Problem {
  match place(@layout, light) {
    :placed(placed) => placed
    :unusable => fail :bad_light
    :hemmed_in(label) => fail :lamp_on_panel(label)
  }
}

fn Scene.face_labeled(self, label: Str) -> read Face fails Problem {
  group = @positions.get(label) else fail :unknown_label(label)
  [position] = group else fail :shared_label(label)
  @layout.faces[position]
}

fn Scene.positions_of(self, labels: [Text]) -> Set<Size> fails Problem {
  claim succeeds == every label in labels { @positions.has(label) }
  claim if succeeds { are_positions_of(result, labels, @layout.faces) }

  var found = Set<Size>()
  for label in labels {
    group = @positions.get(label) else fail :unknown_label(label)

    // A list may repeat a label for each of thousands of panels that have it.
    if not found.has(group[0]) { found.extend(group) }
  }

  found
}

fn Scene.totals_of_face(self, receiver: Face, samples: [Sample]) -> Totals {
  claim are_totals_of(result, @layout, receiver, samples)

  var totals = Totals { label: receiver.label, area: receiver.area_of(receiver.outline) }
  for sample in samples {
    totals.add(shade_face(@layout, receiver, sample.light), sample.weight)
  }

  totals
}
