test "each of the compass's points is named from its own bearing to halfway to the next" {
  names = "N NNE NE ENE E ESE SE SSE S SSW SW WSW W WNW NW NNW N".words().list()
  for point, name in names {
    for bearing in 0..360 {
      if (4 * bearing - 90 * point).abs() < 45 { expect compass_point(bearing) == name }
    }
  }
}
