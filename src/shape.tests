import ./helpers { degree_of, span }

const normal = Shape { rise: span(10, 40), fall: span(60, 80) }

fn degrees(shape: Shape, points: [Int]) -> Text {
  points.map(point => "{shape.degree_at(Fraction.whole(point))}").join(" ")
}

expect degrees(normal, [0, 10, 20, 40, 50, 60, 65, 80, 90]) == "0 0 1/3 1 1 1 3/4 0 0"
expect degrees(Shape { rise: span(10, 40) }, [0, 25, 1000]) == "0 1/2 1"
expect degrees(Shape { fall: span(-10, 10) }, [-1000, -5, 10]) == "1 3/4 0"

expect "{normal.corners()}" == "[10, 80, 40, 60]"
expect "{normal.crossings(degree_of(1, 4))}" == "[35/2, 75]"
