// Text that nearly fits the notation. Taken as plain words, it would be published for good.
import unicode
import ./grading { Mistake }
import ./notation { cut_stitch_count }

// `name` is what's left of a heading once its repeats have been cut off.
pub fn check_block_name(name: Str) {
  lower = unicode.lower(name)
  words = unicode.split_where(lower, c => not unicode.is_letter(c))
  if has_digit(name) and (words.has("time") or words.has("times")) {
    fail Mistake {
      message: "“{name}” looks like a repeat. Put that last, in square brackets, as in “# Brim [4 times]” or “# Brim [4 (5, 6) times]”.",
    }
  }
}

// `text` is an instruction as she typed it, with every size's numbers.
pub fn check_lists(text: Str) {
  if grading.split_number(text) is some(part) {
    fail Mistake {
      message: "“{part}” may begin partway through a number. If it does, write that number as in “2.5 (3, 4)”. If not, add a space, as in “K2, 10 (12, 14)”.",
    }
  }
}

// `text` is for one size, so it has lost any brackets that were read as the sizes' numbers.
pub fn check_instruction(text: Str) {
  for part in bracketed(text, '[', ']') + bracketed(text, '(', ')') {
    if cut_stitch_count(part) is some((_, count)) and is_only_numbers(count) {
      fail Mistake {
        message: "A row has one stitch count, apart from its instruction. Give each row its own line, as in “Knit. [96 sts]”.",
      }
    }

    if is_only_numbers(part) {
      fail Mistake {
        message: "“{part}” can't be read as the sizes' numbers. Give one for each size, as in “K 10 (12, 14)” or “10.5 (11, 12) in”, or put a word in the brackets, as in “(4 in)”.",
      }
    }
  }
}

// Each matched pair of these brackets, with what it holds. An inner pair comes before its outer
// one.
fn bracketed(text: Str, opening: u8, closing: u8) -> List<Str> {
  var parts = List<Str>(), starts = List<Int>()
  for at, byte in text.bytes {
    if byte == opening { starts.push(at) }
    if byte == closing and starts.pop() is some(start) { parts.push(text[start..at + 1]) }
  }

  parts
}

fn has_digit(text: Str) -> Bool { text.chars.any(c => unicode.is_digit(c)) }

fn is_only_numbers(text: Str) -> Bool {
  has_digit(text) and not text.chars.any(c => unicode.is_letter(c))
}
