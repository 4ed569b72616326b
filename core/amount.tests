expect part_way(10.0, 20.0, 0.25) == 12.5
expect part_way(20.0, 10.0, 0.25) == 17.5

// The difference rounds to -1e20, so the plain formula would give 0.
expect part_way(1e20, 1.0, 1.0) == 1.0
