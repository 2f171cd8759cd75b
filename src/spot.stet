// Places on an endless grid, which claims use to say which points a set has.

// Its numbers have no limits, so it can be shifted any distance.
pub spec data Spot { x: Int, y: Int }

pub spec fn spot(x: Int, y: Int) -> Spot { Spot { x, y } }

pub spec fn Spot.plus(self, x: Int, y: Int) -> Spot { spot(@x + x, @y + y) }
pub spec fn Spot.minus(self, x: Int, y: Int) -> Spot { spot(@x - x, @y - y) }
pub spec fn Spot.opposite(self) -> Spot { spot(-@x, -@y) }
