// Fails if a panel isn't covered once in a scene of 10,000 panels, or its regions don't add up.

import ../bench/scenes

fn main() { scenes.time_all(10_000) }
