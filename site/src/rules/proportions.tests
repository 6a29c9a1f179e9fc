expect targets([500, 300, 200], 20_000) == [10_000, 6_000, 4_000]

// The odd gram isn't lost.
expect targets([1, 1, 1], 1_000) == [333, 333, 334]

// Sugar is 10% over, so the batch grows by 10%.
expect smallest_size([500, 300, 200], [10_000, 6_600, 0]) == 22_000

// Chili is over by more grams, but vinegar is over by a larger share.
expect smallest_size([500, 300, 200], [10_500, 6_000, 4_400]) == 22_000

// 6,001 g is 30% of 20,003.3 g.
expect smallest_size([500, 300, 200], [0, 6_001, 0]) == 20_004
expect smallest_size([500, 300, 200], [0, 0, 0]) == 0
