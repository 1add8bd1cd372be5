// The patterns that the tests knit, here and in src/.
import ./details { Details, Manuscript }
import ./guide { Block, Fix, Guide, Place, Wording }
import ./sheet { Correction, Grade, Sheet }
import ./work { Work }

// ## As a designer types them

pub fn manuscript_of(title: Str, lines: Str, sizes: Str = three_sizes) -> Manuscript {
  Manuscript { details: Details { title }, sizes, lines }
}

// The same pattern with one line typed another way. Lines count from 1, as in a refusal.
pub fn with_line(sample: Manuscript, number: Int, text: Str) -> Manuscript {
  var lines = sample.lines.lines().map(line => Text(line))
  lines[number - 1] = text
  Manuscript { ..sample, lines: lines.join("\n") }
}

pub const three_sizes = "S, M, L"
pub const small = 0
pub const medium = 1
pub const large = 2
pub const all_sizes = [small, medium, large]

// Every pattern has this line.
pub const first_row = Place { block: 0, line: 0 }

// Most of the tests knit this hat. These are its rows, worked out by hand:
//
//        Cast on  Rib       Knit      Extra  Crown  Finish
//     S  1        2 4       3 5              6      7
//     M  1        2 4 6     3 5 7            8      9
//     L  1        2 4 6 8   3 5 7 9   10     11     12
pub const hat_lines = """
  Cast on 80 (88, 96). [80 (88, 96) sts]

  # Brim [2 (3, 4) times]
  K2, p2 to end. [80 (88, 96) sts]
  Knit. [80 (88, 96) sts]

  # Extra depth [0 (0, 1) times]
  Purl. [80 (88, 96) sts]

  # Crown
  *K 8 (9, 10), k2tog* to end. [72 (80, 88) sts]
  Draw up. [0 sts]
  """

pub const the_hat = manuscript_of("Hat", hat_lines)
pub const rib = Place { block: 1, line: 0 }
pub const knit = Place { block: 1, line: 1 }
pub const crown = Place { block: 3, line: 0 }

// The Kep has ten rows in every size. Its `rib` is rows 2, 4, 6 and 8.
const kep_lines = """
  Cast on. [80 (88, 96) sts]
  # Brim [4 times]
  K2, p2 to end. [80 (88, 96) sts]
  Knit. [80 (88, 96) sts]
  # Crown
  K 8 (9, 10), k2tog. [72 (80, 88) sts]
  """

pub const the_kep = manuscript_of("Kep", kep_lines)

// The Sleeve is shaped. In size M it has 12 rows: the Arm is rows 2 to 9, and the Top 10 and 11.
const sleeve_lines = """
  Cast on. [40 (44, 48) sts]
  # Arm [3 (4, 5) times]
  M1, knit to end, m1. [+2 sts]
  Knit. [+0 sts]
  # Gusset [0 (0, 2) times]
  M1, knit to end. [+1 st]
  # Top [2 times]
  Decrease evenly. [-20 (22, 24) sts]
  # End
  Cast off. [0 sts]
  """

pub const the_sleeve = manuscript_of("Sleeve", sleeve_lines)
pub const increase_row = Place { block: 1, line: 0 }
pub const plain_row = Place { block: 1, line: 1 }
pub const top = Place { block: 3, line: 0 }

// ## As the app holds them

pub fn says(text: Str, stitches: Int = 40) -> Wording { Wording { text, count: :total(stitches) } }

pub fn gains(gain: i32) -> Wording { Wording { text: "Shape", count: :change(gain) } }

pub fn fix(block: Int, line: Int, wording: Wording) -> Fix {
  Fix {
    place: Place { block, line },
    wording,
    reason: "",
    posted_at: Moment.epoch(),
    is_rewording: false,
  }
}

pub fn correction(place: Place, take wordings: List<Wording?>) -> Correction {
  Correction { place, wordings, reason: "", posted_at: Moment.epoch() }
}

// Row 1 casts on, rows 2, 4 and 6 are knit, rows 3, 5 and 7 are purled, and row 8 casts off.
pub fn cuff() -> Guide {
  Guide {
    blocks: [
      Block { name: "Start", repeats: 1, lines: [says("Cast on")] },
      Block { name: "Body", repeats: 3, lines: [says("Knit"), says("Purl")] },
      Block { name: "Gusset", repeats: 0, lines: [says("Increase")] },
      Block { name: "End", repeats: 1, lines: [says("Cast off", stitches: 0)] },
    ],
  }
}

// Only the large cuff has a gusset.
pub fn cuffs() -> Sheet {
  var roomy = Grade { name: "L", blocks: cuff().blocks }
  roomy.blocks[2].repeats = 2
  Sheet { grades: [Grade { name: "S", blocks: cuff().blocks }, roomy] }
}

// A pattern of one row, with a size for each of these wordings.
pub fn one_row(wordings: [Wording]) -> Sheet {
  grades = List.filled_by(wordings.size, size => Grade {
    name: "{size}",
    blocks: [Block { name: "Start", repeats: 1, lines: [wordings[size]] }],
  })

  Sheet { grades }
}

// A cuff whose first rows were knitted as it was published.
pub fn knitted_to(rows_done: Size) -> Work {
  var work = Work(cuff(), [])
  work.move_to(rows_done, 0)
  work
}
