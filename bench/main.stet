// Runs the benchmark. Its argument is the number of panels.

import ./scenes

fn main() -> u8 {
  [argument] = Env.args() else return usage()
  count = argument.to_int() else return usage()
  if count < 3 { return usage() }

  scenes.time_all(count)
  0
}

fn usage() -> u8 {
  Log.line("give the number of panels, which is 3 or more")
  2
}
