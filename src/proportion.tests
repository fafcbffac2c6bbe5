expect [1000, 1, 0].map(ration => short_grams(ration, 1, 3000)) == [1, 1, 0]
expect short_grams(1 << 50, 1 << 50, 1 << 51) == 1 << 49

expect in_proportion([1000, 3000, 0], 3000) == [750, 2250, 0]
expect in_proportion([1, 1, 1], 2) == [0, 0, 0]
expect in_proportion([1 << 50, 1 << 50], 1 << 50) == [1 << 49, 1 << 49]

expect least_for_same_parts([40, 12, 0], 27) == 26
expect least_for_same_parts([1, 1, 1], 2) == 0
