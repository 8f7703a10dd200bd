import /src/hydraulics/samples { sample_model }
import /src/lookup/axis { Axis }

test "each cell has its discharge and its regime" {
  rating = Rating(Axis([1.5, 5]), Axis([0, 1, 6]), [[0, 27.5, 34.178], [0, 55.7, 208]])
  expect text("Gate 2", sample_model(), rating) == """
    Rating table: Gate 2
    Discharge in m3/s, with a column for each gate opening (- no flow, w free weir, t transition, o orifice)

        Level     Head  0.000 m   1.000 m    6.000 m
    213.900 m  1.500 m  0.000 -  27.500 t   34.178 w
    217.400 m  5.000 m  0.000 -  55.700 o  208.000 w

    """
}
