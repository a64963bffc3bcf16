// The words of a day's name or of a set.
import unicode

// A word is a run of letters and digits, whatever touches it.
pub fn words_of(text: Str) -> List<Text> {
  parts = unicode.split_where(text, char => not is_in_word(char))
  parts.filter(part => not part.is_empty()).map(word => "{word}")
}

// A mark that folding leaves, such as a Hindi vowel sign, is part of its letter.
fn is_in_word(char: Char) -> Bool {
  unicode.is_letter(char)
    or unicode.is_digit(char)
    or unicode.category(char) is :nonspacing_mark | :spacing_mark
}
