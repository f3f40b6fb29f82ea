import ./helpers { degree_of }

expect bar(Degree.zero()) == "░░░░░░░░░░"
expect bar(degree_of(1, 1000)) == "█░░░░░░░░░"
expect bar(degree_of(3, 5)) == "██████░░░░"
expect bar(Degree.one()) == "██████████"
