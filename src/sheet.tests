import ./samples { painters, scene_of }

// Returns what follows the first line.
fn rows_of(lines: Str) -> Text {
  scene = scene_of(lines)
  csv(scene.beam, crossing.cross(scene).frames).strip_prefix("{heading}\n")
    else panic("the heading comes first")
}

test "a size has three decimals, and is rounded from its exact value with halves up" {
  (thirds, text) = each((1499, "0.000"), (1500, "0.001"), (7500, "0.003"), (2_998_500, "1.000"))
  expect three_decimals(Fraction.from_int(thirds).div(Fraction.from_int(3)), 1000) == text
}

test "a size keeps figures that a float would lose" {
  size = Fraction.from_int(Int.max_value()).mul(Fraction.from_int(1_000_001))
  expect three_decimals(size, 1000) == "9223381260226812661.776"
}

test "a worst that rounds to nothing still says when it happens" {
  expect rows_of("plank 1 mm 0 N; support 0 m; support 1 mm; walker 0.0004 N") == """
    0.000,0.000,,0.000,,0.000,0.000,0.000,,0.000,0.000,0.000,
    0.001,0.000,,0.000,,0.000,,0.000,0.001,0.000,0.001,0.000,

    """
}

test "a walker on a weightless plank gives the textbook's figures" {
  lines = "plank 4 m 0 N; support 0 m; support 4 m; walker 800 N; step 400 mm"
  expect rows_of(lines) == """
    0.000,0.000,,0.000,,800.000,0.000,0.000,,800.000,0.000,0.000,
    0.400,288.000,0.400,0.000,,720.000,0.400,80.000,0.400,,,,
    0.800,512.000,0.800,0.000,,640.000,0.800,160.000,0.800,,,,
    1.200,672.000,1.200,0.000,,560.000,1.200,240.000,1.200,,,,
    1.600,768.000,1.600,0.000,,480.000,1.600,320.000,1.600,,,,
    2.000,800.000,2.000,0.000,,400.000,2.000,400.000,2.000,,,,
    2.400,768.000,2.400,0.000,,320.000,2.400,480.000,2.400,,,,
    2.800,672.000,2.800,0.000,,240.000,2.800,560.000,2.800,,,,
    3.200,512.000,3.200,0.000,,160.000,3.200,640.000,3.200,,,,
    3.600,288.000,3.600,0.000,,80.000,3.600,720.000,3.600,,,,
    4.000,0.000,,0.000,,0.000,,800.000,4.000,800.000,4.000,0.000,

    """
}

test "a diving board's bolt both pushes and pulls" {
  lines = "plank 4 m 400 N; support 0 m fastened; support 1.5 m; walker 750 N Diver"
  expect rows_of(lines) == """
    0.000,0.000,,0.000,,616.667,0.000,1383.333,4.000,616.667,0.000,1383.333,4.000
    0.150,80.125,0.150,208.625,4.000,526.667,0.150,1398.333,4.000,,,,
    0.300,135.500,0.300,419.500,4.000,436.667,0.300,1413.333,4.000,,,,
    0.450,166.125,0.450,632.625,4.000,346.667,0.450,1428.333,4.000,,,,
    0.600,172.000,0.600,848.000,4.000,256.667,0.600,1443.333,4.000,,,,
    0.750,153.125,0.750,1065.625,4.000,166.667,0.750,1458.333,4.000,,,,
    0.900,109.500,0.900,1285.500,4.000,76.667,0.900,1473.333,4.000,,,,
    1.050,41.125,1.050,1507.625,4.000,0.000,,1488.333,4.000,,,,
    1.200,0.000,,1732.000,4.000,0.000,,1503.333,4.000,,,,
    1.350,0.000,,1958.625,4.000,0.000,,1518.333,4.000,,,,
    1.500,0.000,,2187.500,4.000,1000.000,1.500,1533.333,4.000,2533.333,4.000,0.000,
    1.750,0.000,,1940.625,4.000,975.000,1.750,0.000,,,,,
    2.000,0.000,,1700.000,4.000,950.000,2.000,0.000,,,,,
    2.250,0.000,,1465.625,4.000,925.000,2.250,0.000,,,,,
    2.500,0.000,,1237.500,4.000,900.000,2.500,0.000,,,,,
    2.750,0.000,,1015.625,4.000,875.000,2.750,0.000,,,,,
    3.000,0.000,,800.000,4.000,850.000,3.000,0.000,,,,,
    3.250,0.000,,590.625,4.000,825.000,3.250,0.000,,,,,
    3.500,0.000,,387.500,4.000,800.000,3.500,0.000,,,,,
    3.750,0.000,,190.625,4.000,775.000,3.750,0.000,,,,,
    4.000,0.000,,0.000,,750.000,4.000,0.000,,,,,

    """
}

test "the table stops at a tipping, and names the empty beam as -0.001" {
  lines = "plank 6 m 1200 N; support 0 m; support 4 m; walker 800 N; step 1 m"
  expect rows_of(lines) == """
    0.000,0.000,,0.000,,1100.000,0.000,0.000,,1100.000,0.000,0.000,
    0.400,344.000,1.000,16.000,5.500,820.000,1.000,80.000,5.500,,,,
    0.800,656.000,1.000,64.000,5.500,740.000,1.000,160.000,5.500,,,,
    1.200,776.000,1.000,144.000,5.500,460.000,2.000,240.000,5.500,,,,
    1.600,864.000,2.000,256.000,5.500,380.000,2.000,320.000,5.500,,,,
    2.000,1000.000,2.000,400.000,5.500,300.000,2.000,500.000,2.000,,,,
    2.400,784.000,2.000,576.000,5.500,20.000,3.000,580.000,2.000,,,,
    2.800,616.000,3.000,784.000,5.500,0.000,,660.000,2.000,,,,
    3.200,416.000,3.000,1024.000,5.500,0.000,,940.000,3.000,,,,
    3.600,24.000,3.000,1296.000,5.500,0.000,,1020.000,3.000,,,,
    4.000,0.000,,1600.000,5.500,1200.000,4.000,1300.000,4.000,2000.000,5.500,0.000,
    4.200,0.000,,1364.000,5.500,1160.000,5.000,0.000,,,,,
    4.400,0.000,,1136.000,5.500,1120.000,5.000,0.000,,,,,
    4.600,0.000,,916.000,5.500,1080.000,5.000,0.000,,,,,
    4.800,0.000,,704.000,5.500,1040.000,5.000,0.000,,,,,
    5.000,0.000,,500.000,5.500,1000.000,5.000,0.000,,,,,
    5.200,0.000,,304.000,5.500,960.000,5.500,0.000,,,,,
    5.400,0.000,,116.000,5.500,920.000,5.500,0.000,,,,,
    5.600,0.000,,16.000,-0.001,80.000,-0.001,0.000,,,,,
    5.800,0.000,,4.000,-0.001,40.000,-0.001,0.000,,,,,
    6.000,0.000,,0.000,,0.000,,0.000,,,,,

    """
}

test "the table follows three painters over supports that lift off" {
  expect rows_of(painters) == """
    0.000,0.000,,0.000,,1268.106,1.100,0.000,,1268.106,1.100,0.000,
    0.300,334.595,1.400,1.104,5.550,1111.637,1.400,55.642,0.300,,,,
    0.600,577.515,1.700,4.415,5.550,955.167,1.700,136.359,0.600,,,,
    0.900,728.760,2.000,9.933,5.550,798.698,2.000,216.693,4.400,,,,
    1.200,788.332,2.300,17.658,5.550,642.228,2.300,302.148,1.200,,,,
    1.500,756.228,2.600,27.591,5.550,485.759,2.600,458.618,1.500,,,,
    1.800,645.400,1.800,89.105,4.600,329.289,2.900,615.087,1.800,,,,
    2.100,593.971,2.100,179.694,4.750,172.820,3.200,771.557,2.100,,,,
    2.400,450.868,2.400,278.859,4.900,43.024,3.500,928.026,2.400,,,,
    2.700,216.090,2.700,384.790,4.950,0.000,,1084.496,2.700,,,,
    3.000,0.000,,496.290,5.050,1388.245,4.100,1240.965,3.000,1577.365,4.050,0.000,
    3.300,29.798,6.800,224.311,5.400,1276.827,4.400,0.000,,,,,
    3.600,227.288,4.700,70.632,0.600,1147.079,4.700,12.679,7.100,,,,
    3.900,414.869,5.000,54.078,0.600,1000.723,5.000,66.477,3.900,,,,
    4.200,543.640,5.300,39.731,0.600,839.480,5.300,164.849,4.200,,,,
    4.500,601.721,5.600,27.591,0.600,662.339,5.600,282.568,4.500,,,,
    4.800,572.119,5.900,17.658,0.600,471.534,5.900,418.043,4.800,,,,
    5.100,522.530,5.100,9.933,0.600,321.278,6.200,569.553,5.100,,,,
    5.400,445.640,5.400,4.415,0.600,191.295,6.500,735.375,5.400,,,,
    5.700,276.912,5.700,1.104,0.600,61.313,6.800,919.361,5.700,,,,
    6.000,0.000,,0.000,,0.000,,1110.165,6.000,1110.165,6.000,0.000,

    """
}

test "the figures are worked out at the rounded places" {
  lines = "plank 1005 mm 10 N; support 0 m; support 1002 mm; walker 1 N; step 250 mm"
  expect rows_of(lines) == """
    0.000,0.000,,0.000,,5.985,0.000,0.000,,5.985,0.000,0.000,
    0.100,0.524,0.250,0.000,,4.741,0.250,0.000,,,,,
    0.200,0.948,0.250,0.000,,3.745,0.250,0.000,,,,,
    0.301,1.225,0.250,0.000,,2.491,0.500,0.000,,,,,
    0.401,1.400,0.500,0.000,,1.496,0.500,0.000,,,,,
    0.501,1.499,0.500,0.000,,0.251,0.750,0.499,0.500,,,,
    0.601,1.399,0.500,0.000,,0.000,,1.494,0.500,,,,
    0.701,1.226,0.750,0.000,,0.000,,2.489,0.500,,,,
    0.802,0.948,0.750,0.000,,0.000,,3.744,0.750,,,,
    0.902,0.524,0.750,0.000,,0.000,,4.739,0.750,,,,
    1.002,0.000,,0.003,1.005,1.030,1.002,5.985,1.002,6.018,1.005,0.000,
    1.003,0.000,,0.002,1.005,1.020,1.005,0.000,,,,,
    1.004,0.000,,0.001,1.005,1.010,1.005,0.000,,,,,
    1.005,0.000,,0.000,,1.000,1.005,0.000,,,,,

    """
}

test "the table has a walker over a support, though no step lands there" {
  lines = "plank 4 m 0 N; support 0 m fastened; support 2.5 m; walker 800 N; step 1 m"
  expect rows_of(lines) == """
    0.000,0.000,,0.000,,800.000,0.000,480.000,4.000,800.000,0.000,480.000,4.000
    0.250,120.000,1.000,120.000,4.000,480.000,1.000,480.000,4.000,,,,
    0.500,240.000,1.000,240.000,4.000,480.000,1.000,480.000,4.000,,,,
    0.750,360.000,1.000,360.000,4.000,480.000,1.000,480.000,4.000,,,,
    1.000,480.000,1.000,480.000,4.000,480.000,1.000,480.000,4.000,,,,
    1.250,400.000,1.000,600.000,4.000,160.000,2.000,480.000,4.000,,,,
    1.500,320.000,1.000,720.000,4.000,160.000,2.000,480.000,4.000,,,,
    1.750,280.000,2.000,840.000,4.000,160.000,2.000,480.000,4.000,,,,
    2.000,320.000,2.000,960.000,4.000,160.000,2.000,640.000,2.000,,,,
    2.250,160.000,2.000,1080.000,4.000,0.000,,640.000,2.000,,,,
    2.500,0.000,,1200.000,4.000,800.000,2.500,800.000,2.500,1280.000,4.000,0.000,
    2.650,0.000,,1080.000,4.000,800.000,3.000,0.000,,,,,
    2.800,0.000,,960.000,4.000,800.000,3.000,0.000,,,,,
    2.950,0.000,,840.000,4.000,800.000,3.000,0.000,,,,,
    3.100,0.000,,720.000,4.000,800.000,4.000,0.000,,,,,
    3.250,0.000,,600.000,4.000,800.000,4.000,0.000,,,,,
    3.400,0.000,,480.000,4.000,800.000,4.000,0.000,,,,,
    3.550,0.000,,360.000,4.000,800.000,4.000,0.000,,,,,
    3.700,0.000,,240.000,4.000,800.000,4.000,0.000,,,,,
    3.850,0.000,,120.000,4.000,800.000,4.000,0.000,,,,,
    4.000,0.000,,0.000,,800.000,4.000,0.000,,,,,

    """
}

test "a beam that tips while it's empty has no rows" {
  lines = "plank 6 m 20 kg; support 0 m; support 2 m; walker 70 kg"
  expect rows_of(lines) == ""
}
