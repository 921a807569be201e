// What a study says of where a robot's noises went.
import ./reception { Arrival }

// One that arrived has the tick in which it first did. One that's on its way hadn't by the game's
// end.
pub type Journey = arrived(Size, Arrival) | on_its_way | no_path

// What became of a noise at one of the other robots.
pub data Delivery { robot: Size, journey: Journey }
