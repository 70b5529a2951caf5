expect Vec3 { x: 1.0, y: 2.0, z: 3.0 }.dot(Vec3 { x: 5.0, y: -7.0, z: 11.0 }) == 24.0
expect Vec3 { x: 2.0, y: -3.0, z: 6.0 }.length() == 7.0

test "a vector is finite only if all three axes are" {
  bad = each(F64.nan(), F64.infinity(), -F64.infinity())
  good = Vec3 { x: 65_504.0, y: -65_504.0, z: 0.0 }
  expect good.is_finite()
  expect not each(Vec3 { ..good, x: bad }, Vec3 { ..good, y: bad }, Vec3 { ..good, z: bad })
    .is_finite()
}
