import /test/whole_image

test "both tables agree with floating point at every level" {
  for level in 0..=full_scale {
    expect densities[level] == whole_image.density_of(level)
    expect lights[level] == whole_image.light_of(level)
  }
}
