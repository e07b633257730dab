expect check_no_repeats([]) succeeds
expect check_no_repeats([4_294_967_295, 0, 1]) succeeds
expect check_no_repeats([9, 9, 5, 1, 5]) fails RepeatedTime { time: 5 }
