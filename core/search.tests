test "finds the bottom of a valley" (bottom: u8) {
  expect lowest(255.0, x => (x - F64(bottom)).abs()) == Lowest { at: F64(bottom), value: 0.0 }
}

expect lowest(100.0, _ => 7.0).at == 0.0
expect lowest(0.0, x => x).at == 0.0
expect lowest(1e12, x => (x - 3e11).abs()).at.is_near(3e11, 1e8)
expect boundary(1e15, x => x * x < 200.0).is_near(14.14, 0.02)
expect boundary(1e15, _ => false) == 0.0
