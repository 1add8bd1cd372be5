// A band of Fair Isle, drawn stitch by stitch, which stands for a pattern. swatch.css has the
// yarns.
import ../../share/details { Colourway }

// Each motif is mirrored left to right and top to bottom, so these are its top left quarter.
const star = """
  .........
  #.#.#.#.#
  .........
  ##...#...
  #....##..
  .....###.
  ..###.##.
  ...###.#.
  #...###..
  ##......#
  """

const oxo = """
  ..#...#..
  .#.#.#.#.
  .........
  ..###..##
  .###..##.
  ###..##..
  ##..##..#
  #..##..##
  ..##..##.
  #.##.##.#
  """

// `width` is in stitches. Whatever doesn't fit is cut off at both sides.
pub view Swatch(colourway: Colourway, width: Int = 65) {
  // This isn't `live`, since the server can't draw a live value that borrows.
  quarter = (if colourway is :voe | :shaela | :madder { star } else { oxo }).lines()

  <svg
    class="swatch {colourway.name}"
    viewBox="0 4 {width * 10} 144"
    preserveAspectRatio="xMidYMid slice"
    aria-hidden="true"
  >
    for row in 0..2 * quarter.size - 1 {
      depth = mirrored(row, quarter.size)

      // As in real Fair Isle, a row has two yarns, and they shade toward the middle of the band.
      <g
        class={
          if depth < 3 {
            "edge"
          } else if depth < 7 {
            "outer"
          } else if depth < 9 {
            "inner"
          } else {
            "middle"
          }
        }
      >
        <path class="ground" d={stitches(row, width, quarter[depth], '.')}/>
        <path class="motif" d={stitches(row, width, quarter[depth], '#')}/>
      </g>
    }
  </svg>
}

// Counts up to `size - 1`, back down to 0, and so on.
fn mirrored(position: Int, size: Int) -> Int {
  last = size - 1
  last - (position % (2 * last) - last).abs()
}

// A path with a V for each stitch of this yarn.
fn stitches(row: Int, width: Int, chart: Str, yarn: u8) -> Text {
  var path = ""
  for column in 0..width {
    if chart[mirrored(column, chart.size)] != yarn { continue }
    path.add("M{column * 10 + 5} {row * 8 + 10}q-6-4-4.4-11 4.6 3 4.4 11q6-4 4.4-11-4.6 3-4.4 11")
  }

  path
}
