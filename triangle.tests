fn triangle_of(size: Size, rows: [List<F64>]) -> Triangle {
  var triangle = Triangle.new(size)
  for row in rows { triangle.fold(row) }
  triangle
}

test "two rows give the table that is worked out by hand" {
  triangle = triangle_of(2, [[3.0, 1.0], [4.0, 3.0]])
  expect triangle.at(0, 0) == 5.0 and triangle.at(1, 0) == 0.0
  expect triangle.at(0, 1).is_near(3.0, 1e-15) and triangle.at(1, 1).is_near(1.0, 1e-15)
}

test "a short row begins with zeros" {
  expect triangle_of(3, [[1.0, 2.0, 3.0], [4.0, 5.0]])
    == triangle_of(3, [[1.0, 2.0, 3.0], [0.0, 4.0, 5.0]])
}

test "the product of any two columns is that of the rows" (rows: List<[i8; 4]>) {
  triangle = triangle_of(4, rows.map(row => row.map(value => F64(value))))
  for a in 0..4 {
    for b in 0..4 {
      exact = rows.sum(row => Int(row[a]) * Int(row[b]))
      var product = 0.0
      for row in 0..4 { product += triangle.at(row, a) * triangle.at(row, b) }
      expect product.is_near(F64(exact), 1e-7)
    }
  }
}

test "values whose squares don't fit in a float keep their length" {
  unit = each(1e-300, 1e-160, 1e-140, 1e140, 1e160, 1e300)
  triangle = triangle_of(1, [[3.0 * unit], [-4.0 * unit]])
  expect (triangle.at(0, 0) / unit).is_near(5.0, 1e-14)
}

test "a long run of rows is all kept, and so is its precision" {
  count = 327_687
  var triangle = Triangle.new(2), merged = Triangle.new(2)
  for _ in 0..count { triangle.fold([1.0, 0.1]) }
  merged.fold_all(triangle.rows())
  for table in [triangle, merged] {
    expect (table.at(0, 0) / F64(count).sqrt()).is_near(1.0, 1e-15)
    expect (table.at(0, 1) / table.at(0, 0)).is_near(0.1, 1e-16)
  }
}

test "a heavy row leaves all the digits of what a light one put in the table" {
  triangle = triangle_of(2, [[1e-12, 3e-12], [1.0, 0.0]])
  expect (triangle.at(0, 1) / 3e-24).is_near(1.0, 1e-15)
}
