// A band of Fair Isle, drawn stitch by stitch, which stands for a pattern. swatch.css has the
// yarns.
import ../../share/details { Colourway }

// Each motif is mirrored left to right and top to bottom, so these are its top left quarter.
const star = """
  .........
  #.#.#.#.#
  .........
  ##...#...
  #....##..
  .....###.
  ..###.##.
  ...###.#.
  #...###..
  ##......#
  """

const oxo = """
  ..#...#..
  .#.#.#.#.
  .........
  ..###..##
  .###..##.
  ###..##..
  ##..##..#
  #..##..##
  ..##..##.
  #.##.##.#
  """

// How many stitches wide a motif is, once it's mirrored.
const repeat = 16

// `width` is in stitches. Whatever doesn't fit is cut off at both sides.
pub view Swatch(colourway: Colourway, width: Int = 65) {
  <svg
    class="swatch {colourway.name}"
    viewBox="0 4 {width * 10} 144"
    preserveAspectRatio="xMidYMid slice"
    aria-hidden="true"
  >
    for column in 0..width by repeat {
      <use
        href={if colourway is :voe | :shaela | :madder { "#star" } else { "#oxo" }}
        x={column * 10}
      />
    }
  </svg>
}

// The page has these once, for every swatch to use. If each had its own stitches, a few tiles would
// make a screen too large for the server to draw.
pub view Motifs() {
  <svg class="motifs" aria-hidden="true">
    <defs>
      <g id="star"><Motif chart={star}/></g>
      <g id="oxo"><Motif chart={oxo}/></g>
    </defs>
  </svg>
}

view Motif(chart: Str) {
  // This isn't `live`, since the server can't draw a live value that borrows.
  quarter = chart.lines()

  for row in 0..2 * quarter.size - 1 {
    depth = mirrored(row, quarter.size)

    // As in real Fair Isle, a row has two yarns, and they shade toward the middle of the band.
    <g
      class={
        if depth < 3 {
          "edge"
        } else if depth < 7 {
          "outer"
        } else if depth < 9 {
          "inner"
        } else {
          "middle"
        }
      }
    >
      <path class="ground" d={stitches(row, quarter[depth], '.')}/>
      <path class="motif" d={stitches(row, quarter[depth], '#')}/>
    </g>
  }
}

// Counts up to `size - 1`, back down to 0, and so on.
fn mirrored(position: Int, size: Int) -> Int {
  last = size - 1
  last - (position % (2 * last) - last).abs()
}

// A path with a V for each stitch of this yarn.
fn stitches(row: Int, chart: Str, yarn: u8) -> Text {
  var path = ""
  for column in 0..repeat {
    if chart[mirrored(column, chart.size)] != yarn { continue }
    path.add("M{column * 10 + 5} {row * 8 + 10}q-6-4-4.4-11 4.6 3 4.4 11q6-4 4.4-11-4.6 3-4.4 11")
  }

  path
}
