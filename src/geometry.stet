// Points and steps, on a page or in space.
import vectors

pub type Vec2 = vectors.Vec2<F64>
pub type Vec3 = vectors.Vec3<F64>

// There are enough of them for a line.
pub type Points = List<Vec2> where it.size >= 2
