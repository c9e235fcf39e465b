expect divide(60, [1, 2, 3]) == [10, 20, 30]
expect divide(10, [1, 0, 1, 1]) == [3, 0, 3, 4]
expect divide(0, [0, 0]) == [0, 0]
expect divide(1 << 60, [1 << 60, 1 << 60]) == [1 << 59, 1 << 59]
