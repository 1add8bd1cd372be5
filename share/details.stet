// What people type about patterns and projects. A form shows the message that follows each `where`.
pub type Title = Text
  where not it.is_blank() and it.char_count() <= 80, "Enter a title of up to 80 characters."

pub type Paragraph = Text where it.char_count() <= 1_000, "Keep this to 1,000 characters."

// The colours of the swatch that stands for a pattern.
pub table Colourway | label: Str {
  voe               | "Voe blues"
  moorit            | "Moorit browns"
  heather           | "Heather purples"
  shaela            | "Shaela greys"
  madder            | "Madder reds"
  moss              | "Moss greens"
}

pub data Details {
  title: Title,
  description: Paragraph = "",
  materials: Paragraph = "",
  colourway: Colourway = :voe,
}

pub const max_characters = 60_000

// A pattern as its designer types it. notation.stet reads its sizes and lines.
pub data Manuscript { details: Details, sizes: Paragraph = "", lines: Text = "" }
  where lines.char_count() <= max_characters, "Keep the lines to 60,000 characters."

pub type Label = Text where it.char_count() <= 60, "Keep the label to 60 characters."

// What a knitter writes for themselves about a project.
pub data Notes { label: Label = "", text: Paragraph = "" }
