// The whole of what's printed for the examples in the other tests of the command.

const key = """
  # dark    D changed to dark    X locked dark
  . light   L changed to light   O locked light
  """

const advice = """
  k is knit and sl is slip. Slip purlwise, with the yarn in back on right-side (RS) rows and in
  front on wrong-side (WS) rows. Carry the resting yarn up the side.
  """

// With neither --repeat-up nor --cast-on

pub const spaces_skipped = """
  4 stitches by 2 chart rows, with 0 changes.

  Chart     Changes   Rows  Yarn
  # # # #   # # # #   3-4   dark
  # # # .   # # # O   1-2   light

  {key}

  With dark, cast on a multiple of 4 stitches, plus 2 for the edges. Knit one row (WS).
  {advice}

  Row 1 (RS, light): k1, *k1, sl3; repeat from * to the last stitch, k1.
  Row 2 (WS, light): k1, *sl3, k1; repeat from * to the last stitch, k1.
  Row 3 (RS, dark): knit.
  Row 4 (WS, dark): knit.
  """

pub const all_dark = """
  4 stitches by 2 chart rows, with 1 change.

  Chart     Changes   Rows  Yarn
  . # # #   L # # #   3-4   light
  # # # #   # # # #   1-2   dark

  {key}

  With light, cast on a multiple of 4 stitches, plus 2 for the edges. Knit one row (WS).
  {advice}

  Row 1 (RS, dark): knit.
  Row 2 (WS, dark): knit.
  Row 3 (RS, light): k1, *sl3, k1; repeat from * to the last stitch, k1.
  Row 4 (WS, light): k1, *k1, sl3; repeat from * to the last stitch, k1.
  """

pub const untidy_text = """
  5 stitches by 3 chart rows, with 2 changes.

  Chart       Changes     Rows  Yarn
  # . # # .   X . D # .   5-6   dark
  . . # . .   . O # L .   3-4   light
  # . # . #   # . # . X   1-2   dark

  {key}

  With light, cast on a multiple of 5 stitches, plus 2 for the edges. Knit one row (WS).
  {advice}

  Row 1 (RS, dark): k1, *k1, sl1, k1, sl1, k1; repeat from * to the last stitch, k1.
  Row 2 (WS, dark): k1, *k1, sl1, k1, sl1, k1; repeat from * to the last stitch, k1.
  Row 3 (RS, light): k1, *k2, sl1, k2; repeat from * to the last stitch, k1.
  Row 4 (WS, light): k1, *k2, sl1, k2; repeat from * to the last stitch, k1.
  Row 5 (RS, dark): k1, *sl1, k2, sl1, k1; repeat from * to the last stitch, k1.
  Row 6 (WS, dark): k1, *k1, sl1, k2, sl1; repeat from * to the last stitch, k1.
  """

pub const highest_limit = """
  6 stitches by 2 chart rows, with 1 change.

  Chart         Changes       Rows  Yarn
  . . . . . .   . . . . . .   3-4   light
  # . . . . .   D . . . . .   1-2   dark

  {key}

  With light, cast on a multiple of 6 stitches, plus 2 for the edges. Knit one row (WS).
  {advice}

  Row 1 (RS, dark): k1, *sl5, k1; repeat from * to the last stitch, k1.
  Row 2 (WS, dark): k1, *k1, sl5; repeat from * to the last stitch, k1.
  Row 3 (RS, light): knit.
  Row 4 (WS, light): knit.
  """

// With --repeat-up

pub const top_gives_way = """
  4 stitches by 4 chart rows, with 1 change.

  Chart     Changes   Rows  Yarn
  . . . .   L . . .   7-8   light
  # # # #   # # # #   5-6   dark
  . . . .   . . . .   3-4   light
  . # # #   . # # #   1-2   dark

  {key}

  With light, cast on a multiple of 4 stitches, plus 2 for the edges. Knit one row (WS).
  {advice}

  Row 1 (RS, dark): k1, *k3, sl1; repeat from * to the last stitch, k1.
  Row 2 (WS, dark): k1, *sl1, k3; repeat from * to the last stitch, k1.
  Row 3 (RS, light): knit.
  Row 4 (WS, light): knit.
  Row 5 (RS, dark): knit.
  Row 6 (WS, dark): knit.
  Row 7 (RS, light): knit.
  Row 8 (WS, light): knit.
  Repeat rows 1 to 8 for the pattern.
  """

pub const bottom_gives_way = """
  4 stitches by 4 chart rows, with 1 change.

  Chart     Changes   Rows  Yarn
  # . . .   X . . .   7-8   light
  # # # #   # # # #   5-6   dark
  . . . .   . . . .   3-4   light
  # # # #   D # # #   1-2   dark

  {key}

  With light, cast on a multiple of 4 stitches, plus 2 for the edges. Knit one row (WS).
  {advice}

  Row 1 (RS, dark): knit.
  Row 2 (WS, dark): knit.
  Row 3 (RS, light): knit.
  Row 4 (WS, light): knit.
  Row 5 (RS, dark): knit.
  Row 6 (WS, dark): knit.
  Row 7 (RS, light): k1, *k3, sl1; repeat from * to the last stitch, k1.
  Row 8 (WS, light): k1, *sl1, k3; repeat from * to the last stitch, k1.
  Repeat rows 1 to 8 for the pattern.
  """

pub const light_starts = """
  4 stitches by 4 chart rows, with 2 changes.

  Chart     Changes   Rows  Yarn
  # # # .   # # # .   7-8   dark
  . . . .   L . L .   5-6   light
  . # . .   . # . .   3-4   dark
  . # . .   . # . .   1-2   light

  {key}

  With dark, cast on a multiple of 4 stitches, plus 2 for the edges. Knit one row (WS).
  {advice}

  Row 1 (RS, light): k1, *k2, sl1, k1; repeat from * to the last stitch, k1.
  Row 2 (WS, light): k1, *k1, sl1, k2; repeat from * to the last stitch, k1.
  Row 3 (RS, dark): k1, *sl2, k1, sl1; repeat from * to the last stitch, k1.
  Row 4 (WS, dark): k1, *sl1, k1, sl2; repeat from * to the last stitch, k1.
  Row 5 (RS, light): knit.
  Row 6 (WS, light): knit.
  Row 7 (RS, dark): k1, *sl1, k3; repeat from * to the last stitch, k1.
  Row 8 (WS, dark): k1, *k3, sl1; repeat from * to the last stitch, k1.
  Repeat rows 1 to 8 for the pattern.
  """

pub const repeat_of_short_runs = """
  6 stitches by 4 chart rows, with 4 changes.

  Chart         Changes       Rows  Yarn
  . # . . . #   . # L L L #   7-8   light
  . # # . . #   . # # . . #   5-6   dark
  . . . . . #   . . . . . #   3-4   light
  . # . # # #   . # . # # D   1-2   dark

  {key}

  With light, cast on a multiple of 6 stitches, plus 2 for the edges. Knit one row (WS).
  {advice}

  Row 1 (RS, dark): k1, *k3, sl1, k1, sl1; repeat from * to the last stitch, k1.
  Row 2 (WS, dark): k1, *sl1, k1, sl1, k3; repeat from * to the last stitch, k1.
  Row 3 (RS, light): k1, *sl1, k5; repeat from * to the last stitch, k1.
  Row 4 (WS, light): k1, *k5, sl1; repeat from * to the last stitch, k1.
  Row 5 (RS, dark): k1, *k1, sl2, k2, sl1; repeat from * to the last stitch, k1.
  Row 6 (WS, dark): k1, *sl1, k2, sl2, k1; repeat from * to the last stitch, k1.
  Row 7 (RS, light): k1, *sl1, k3, sl1, k1; repeat from * to the last stitch, k1.
  Row 8 (WS, light): k1, *k1, sl1, k3, sl1; repeat from * to the last stitch, k1.
  Repeat rows 1 to 8 for the pattern.
  """

pub const doubled = """
  8 stitches by 6 chart rows, with 8 changes.
  The picture has an odd number of rows, so the chart holds it twice. Add or drop a row to avoid that.

  Chart             Changes           Rows   Yarn
  . . . . . . . .   L . . . L . . .   11-12  light
  . # . # . # . #   . # . # . # . #   9-10   dark
  . . . . . . . .   . . L . . . L .   7-8    light
  # . . . # . . .   # . . . # . . .   5-6    dark
  . . . . . . . .   . L . L . L . L   3-4    light
  . . # . . . # .   . . # . . . # .   1-2    dark

  {key}

  With light, cast on a multiple of 8 stitches, plus 2 for the edges. Knit one row (WS).
  {advice}

  Row 1 (RS, dark): k1, *sl1, k1, sl2; repeat from * to the last stitch, k1.
  Row 2 (WS, dark): k1, *sl2, k1, sl1; repeat from * to the last stitch, k1.
  Row 3 (RS, light): knit.
  Row 4 (WS, light): knit.
  Row 5 (RS, dark): k1, *sl3, k1; repeat from * to the last stitch, k1.
  Row 6 (WS, dark): k1, *k1, sl3; repeat from * to the last stitch, k1.
  Row 7 (RS, light): knit.
  Row 8 (WS, light): knit.
  Row 9 (RS, dark): k1, *k1, sl1; repeat from * to the last stitch, k1.
  Row 10 (WS, dark): k1, *sl1, k1; repeat from * to the last stitch, k1.
  Row 11 (RS, light): knit.
  Row 12 (WS, light): knit.
  Repeat rows 1 to 12 for the pattern.
  """

pub const full_tile = """
  16 stitches by 6 chart rows, with 17 changes.

  Chart                             Changes                           Rows   Yarn
  . . . . . # . . . . . . . # . .   L L . . L # . . L L . . L # . .   11-12  light
  . # # # . # # # . # # # . # # #   . # # D . # # D . # # D . # # #   9-10   dark
  . . # # . . # # . . # # . . . #   . . # # . . X # . . # # . . L #   7-8    light
  # . # # # . # # # . # # # . . #   # . D # # . D # # . D # # . . #   5-6    dark
  # . # # . . . . # . # # . . . .   # L # # . . . . # L # # . O . .   3-4    light
  # . # # # # . . # . # # # # . .   D . # # # # . . D . # # # # . .   1-2    dark

  {key}

  With light, cast on a multiple of 16 stitches, plus 2 for the edges. Knit one row (WS).
  {advice}

  Row 1 (RS, dark): k1, *sl2, k4, sl1, k1; repeat from * to the last stitch, k1.
  Row 2 (WS, dark): k1, *k1, sl1, k4, sl2; repeat from * to the last stitch, k1.
  Row 3 (RS, light): k1, *k4, sl2, k1, sl1; repeat from * to the last stitch, k1.
  Row 4 (WS, light): k1, *sl1, k1, sl2, k4; repeat from * to the last stitch, k1.
  Row 5 (RS, dark): k1, *k1, sl2, k3, sl1, k3, sl1, k3, sl1, k1; repeat from * to the last stitch, k1.
  Row 6 (WS, dark): k1, *k1, sl1, k3, sl1, k3, sl1, k3, sl2, k1; repeat from * to the last stitch, k1.
  Row 7 (RS, light): k1, *sl1, k3, sl2, k2, sl2, k2, sl2, k2; repeat from * to the last stitch, k1.
  Row 8 (WS, light): k1, *k2, sl2, k2, sl2, k2, sl2, k3, sl1; repeat from * to the last stitch, k1.
  Row 9 (RS, dark): k1, *k3, sl1; repeat from * to the last stitch, k1.
  Row 10 (WS, dark): k1, *sl1, k3; repeat from * to the last stitch, k1.
  Row 11 (RS, light): k1, *k2, sl1, k5; repeat from * to the last stitch, k1.
  Row 12 (WS, light): k1, *k5, sl1, k2; repeat from * to the last stitch, k1.
  Repeat rows 1 to 12 for the pattern.
  """

// With --cast-on

pub fn square_on_dark_line(yarn: Str) -> Text {
  """
    6 stitches by 5 chart rows, with 0 changes.

    Chart         Changes       Rows  Yarn
    # # # # # #   # # # # # #   9-10  dark
    # . . # . .   # . . # . .   7-8   light
    # # . # # #   # # . # # #   5-6   dark
    # . . . . .   # . . . . .   3-4   light
    # # # # # #   # # # # # #   1-2   dark

    {key}

    With {yarn}, cast on a multiple of 6 stitches, plus 2 for the edges. Knit one row (WS).
    {advice}

    Row 1 (RS, dark): knit.
    Row 2 (WS, dark): knit.
    Row 3 (RS, light): k1, *k5, sl1; repeat from * to the last stitch, k1.
    Row 4 (WS, light): k1, *sl1, k5; repeat from * to the last stitch, k1.
    Row 5 (RS, dark): k1, *k3, sl1, k2; repeat from * to the last stitch, k1.
    Row 6 (WS, dark): k1, *k2, sl1, k3; repeat from * to the last stitch, k1.
    Row 7 (RS, light): k1, *k2, sl1; repeat from * to the last stitch, k1.
    Row 8 (WS, light): k1, *sl1, k2; repeat from * to the last stitch, k1.
    Row 9 (RS, dark): knit.
    Row 10 (WS, dark): knit.
    """
}

pub const square_on_light_line = """
  6 stitches by 5 chart rows, with 1 change.

  Chart         Changes       Rows  Yarn
  # . . . . .   # . . L . .   9-10  light
  # # # . # #   # # # . # #   7-8   dark
  . . . . . .   . . . . . .   5-6   light
  . # # # # #   . # # # # #   3-4   dark
  . . . . . .   O O O O O O   1-2   light

  {key}

  With light, cast on a multiple of 6 stitches, plus 2 for the edges. Knit one row (WS).
  {advice}

  Row 1 (RS, light): knit.
  Row 2 (WS, light): knit.
  Row 3 (RS, dark): k1, *k5, sl1; repeat from * to the last stitch, k1.
  Row 4 (WS, dark): k1, *sl1, k5; repeat from * to the last stitch, k1.
  Row 5 (RS, light): knit.
  Row 6 (WS, light): knit.
  Row 7 (RS, dark): k1, *k2, sl1, k3; repeat from * to the last stitch, k1.
  Row 8 (WS, dark): k1, *k3, sl1, k2; repeat from * to the last stitch, k1.
  Row 9 (RS, light): k1, *k5, sl1; repeat from * to the last stitch, k1.
  Row 10 (WS, light): k1, *sl1, k5; repeat from * to the last stitch, k1.
  """

pub const repeat_on_dark_edge = """
  4 stitches by 4 chart rows, with 0 changes.

  Chart     Changes   Rows  Yarn
  . . # .   . . # .   7-8   light
  # # # #   # # # #   5-6   dark
  # . . .   # . . .   3-4   light
  # # # #   # # # #   1-2   dark

  {key}

  With dark, cast on a multiple of 4 stitches, plus 2 for the edges. Knit one row (WS).
  {advice}

  Row 1 (RS, dark): knit.
  Row 2 (WS, dark): knit.
  Row 3 (RS, light): k1, *k3, sl1; repeat from * to the last stitch, k1.
  Row 4 (WS, light): k1, *sl1, k3; repeat from * to the last stitch, k1.
  Row 5 (RS, dark): knit.
  Row 6 (WS, dark): knit.
  Row 7 (RS, light): k1, *k1, sl1, k2; repeat from * to the last stitch, k1.
  Row 8 (WS, light): k1, *k2, sl1, k1; repeat from * to the last stitch, k1.
  Repeat rows 1 to 8 for the pattern.
  """

pub const repeat_on_light_edge = """
  4 stitches by 4 chart rows, with 1 change.

  Chart     Changes   Rows  Yarn
  # . . .   # . L .   7-8   light
  # # # .   # # # .   5-6   dark
  . . . .   . . . .   3-4   light
  # # . #   # # . #   1-2   dark

  {key}

  With light, cast on a multiple of 4 stitches, plus 2 for the edges. Knit one row (WS).
  {advice}

  Row 1 (RS, dark): k1, *k1, sl1, k2; repeat from * to the last stitch, k1.
  Row 2 (WS, dark): k1, *k2, sl1, k1; repeat from * to the last stitch, k1.
  Row 3 (RS, light): knit.
  Row 4 (WS, light): knit.
  Row 5 (RS, dark): k1, *sl1, k3; repeat from * to the last stitch, k1.
  Row 6 (WS, dark): k1, *k3, sl1; repeat from * to the last stitch, k1.
  Row 7 (RS, light): k1, *k3, sl1; repeat from * to the last stitch, k1.
  Row 8 (WS, light): k1, *sl1, k3; repeat from * to the last stitch, k1.
  Repeat rows 1 to 8 for the pattern.
  """

pub const diamond_on_ridge = """
  8 stitches by 6 chart rows, with 6 changes.

  Chart             Changes           Rows   Yarn
  . . . . . . . .   . . . . . . . .   11-12  light
  # . # # # . . .   D . D # # . . .   9-10   dark
  . . # # # . . .   . . # # # L . .   7-8    light
  . # # # # # # .   . # # # # # # .   5-6    dark
  . . . # # . . .   . . L # # L . .   3-4    light
  # . . # # . . .   D . . # # . . .   1-2    dark

  {key}

  With dark, cast on a multiple of 8 stitches, plus 2 for the edges. Knit one row (WS).
  With light, knit two rows (RS, then WS), so that row 1 has light stitches to slip.
  {advice}

  Row 1 (RS, dark): k1, *sl3, k2, sl2, k1; repeat from * to the last stitch, k1.
  Row 2 (WS, dark): k1, *k1, sl2, k2, sl3; repeat from * to the last stitch, k1.
  Row 3 (RS, light): k1, *k3, sl2, k3; repeat from * to the last stitch, k1.
  Row 4 (WS, light): k1, *k3, sl2, k3; repeat from * to the last stitch, k1.
  Row 5 (RS, dark): k1, *sl1, k6, sl1; repeat from * to the last stitch, k1.
  Row 6 (WS, dark): k1, *sl1, k6, sl1; repeat from * to the last stitch, k1.
  Row 7 (RS, light): k1, *k3, sl3, k2; repeat from * to the last stitch, k1.
  Row 8 (WS, light): k1, *k2, sl3, k3; repeat from * to the last stitch, k1.
  Row 9 (RS, dark): k1, *sl3, k3, sl1, k1; repeat from * to the last stitch, k1.
  Row 10 (WS, dark): k1, *k1, sl1, k3, sl3; repeat from * to the last stitch, k1.
  Row 11 (RS, light): knit.
  Row 12 (WS, light): knit.
  """

pub const doubled_on_ridge = """
  6 stitches by 6 chart rows, with 8 changes.
  The picture has an odd number of rows, so the chart holds it twice. Add or drop a row to avoid that.

  Chart         Changes       Rows   Yarn
  . . . . . .   L . . L . .   11-12  light
  # . # . . .   D . D . . .   9-10   dark
  . . . . . .   . L L . L L   7-8    light
  # . . # . .   # . . # . .   5-6    dark
  . . . . . .   . . . . . .   3-4    light
  . # # . # #   . # # . # #   1-2    dark

  {key}

  With dark, cast on a multiple of 6 stitches, plus 2 for the edges. Knit one row (WS).
  With light, knit two rows (RS, then WS), so that row 1 has light stitches to slip.
  {advice}

  Row 1 (RS, dark): k1, *k2, sl1; repeat from * to the last stitch, k1.
  Row 2 (WS, dark): k1, *sl1, k2; repeat from * to the last stitch, k1.
  Row 3 (RS, light): knit.
  Row 4 (WS, light): knit.
  Row 5 (RS, dark): k1, *sl2, k1; repeat from * to the last stitch, k1.
  Row 6 (WS, dark): k1, *k1, sl2; repeat from * to the last stitch, k1.
  Row 7 (RS, light): knit.
  Row 8 (WS, light): knit.
  Row 9 (RS, dark): k1, *sl3, k1, sl1, k1; repeat from * to the last stitch, k1.
  Row 10 (WS, dark): k1, *k1, sl1, k1, sl3; repeat from * to the last stitch, k1.
  Row 11 (RS, light): knit.
  Row 12 (WS, light): knit.
  Repeat rows 1 to 12 for the pattern.
  """

pub const last_options = """
  7 stitches by 3 chart rows, with 1 change.

  Chart           Changes         Rows  Yarn
  . # . . . # #   L # . . . # #   5-6   light
  # # # # # # #   # # # # # # #   3-4   dark
  . . . . . . .   . . . . . . .   1-2   light

  {key}

  With dark, cast on a multiple of 7 stitches, plus 2 for the edges. Knit one row (WS).
  {advice}

  Row 1 (RS, light): knit.
  Row 2 (WS, light): knit.
  Row 3 (RS, dark): knit.
  Row 4 (WS, dark): knit.
  Row 5 (RS, light): k1, *sl2, k3, sl1, k1; repeat from * to the last stitch, k1.
  Row 6 (WS, light): k1, *k1, sl1, k3, sl2; repeat from * to the last stitch, k1.
  """
