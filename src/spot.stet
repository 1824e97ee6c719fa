// A place on or off the mat, and a heading in degrees clockwise from up. Whole numbers are the
// middles of cells.
pub data Spot { x: F64, y: F64, heading: Int = 0 }

pub fn Spot.turned(self, degrees: Int) -> Spot {
  // Staying within half a turn of up keeps left and right exact mirror images.
  Spot { ..self, heading: (@heading + degrees + 180).floor_mod(360) - 180 }
}

pub fn Spot.moved(self, ahead: F64, right: F64 = 0.0) -> Spot {
  angle = F64(@heading).to_radians()
  Spot {
    x: @x + ahead * angle.sin() + right * angle.cos(),
    y: @y - ahead * angle.cos() + right * angle.sin(),
    heading: @heading,
  }
}
