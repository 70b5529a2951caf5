// A three-axis vector, in the collar's own frame. Accelerations are in g.
pub data Vec3 { x: F64, y: F64, z: F64 }

pub Vec3 is vector

pub fn Vec3.is_finite(self) -> Bool { @x.is_finite() and @y.is_finite() and @z.is_finite() }

pub fn Vec3.dot(self, other: Vec3) -> F64 { @x * other.x + @y * other.y + @z * other.z }

pub fn Vec3.length(self) -> F64 { @dot(self).sqrt() }
