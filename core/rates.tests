expect rate_of(1200, 10ms) == 120_000
expect rate_of(2, 3s) == 0
expect rate_of(1, 0s) == max_rate
expect rate_of(Int.max_value(), 1us) == max_rate
expect bytes_in(10ms, 120_099) == 1200
