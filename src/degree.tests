import ./helpers { degree_of, ratio }

expect "{Degree.share(ratio(1, 2), ratio(1, 3))}" == "3/5"
expect degree_of(1, 3).opposite() == degree_of(2, 3)
expect weaker(degree_of(1, 3), degree_of(3, 10)) == degree_of(3, 10)
expect stronger(degree_of(1, 3), degree_of(3, 10)) == degree_of(1, 3)
