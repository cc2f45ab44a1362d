import /test/whole_image
import ./samples { plain_curve }

test "every curve agrees with floating point at every level" {
  curve = each(Curve.all)
  for light, code in curve.table() {
    expect code == whole_image.code_of(light, plain_curve(curve))
  }
}
