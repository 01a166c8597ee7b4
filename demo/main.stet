// A shading study: how many hours of sun a patio gets in a day, and what takes the rest. With the
// argument "svg", it draws the patio under the sun and under a lamp instead.

import shadows { Sample, Scene }

import ./patio
import ./picture

fn print_study(scene: Scene) {
  // The middle of each quarter of an hour, from 6:00 to 18:00.
  day = List.filled_by(48, at => Sample {
    light: patio.sun_at(6.125 + F64(at) / 4.0),
    weight: 0.25,
  })

  for label in ["patio", "table"] {
    totals = scene.panel_totals(label, day)
    Console.print("The {label} gets {(totals.lit / totals.area).to_fixed(1)} hours of sun.")
    for blocker, amount in totals.shaded_by {
      Console.print("  {(amount / totals.area).to_fixed(2)} hours go to {blocker}")
    }
  }
}

fn main() -> u8 {
  scene = Scene.new(patio.panels())
  match Env.args() {
    [] => print_study(scene)
    ["svg"] => Console.print(picture.draw(scene).text())
    else => {
      Log.line("the only argument is svg")
      return 2
    }
  }

  0
}
