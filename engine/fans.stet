// A floor's fans, which the hum adds up and a study lists one by one.
import ./decibels { Decibels }
import ./floor { Floor, Place }
import ./paths { Paths, Spot }

// It's kept small, since the hum goes through every fan for every spot.
pub data Fan { x: u16, y: u16, spot: Spot, loudness: Decibels }

pub fn Fan.place(self) -> Place { Place { x: @x, y: @y } }

// In reading order, which isn't the order of their spots.
pub fn fans_on(floor: Floor, paths: Paths) -> List<Fan> {
  var fans = List<Fan>()
  for id, tile in floor.tiles {
    :fan(loudness) = tile else continue
    place = floor.place(u16(id))
    fans.push(Fan { x: u16(place.x), y: u16(place.y), spot: paths.spot(u16(id)), loudness })
  }

  fans
}
