// A blank stands in a letter's text where its senders wrote different things. It isn't a word, so
// filling one in removes nothing, and it adds nothing to the length of an answer.

pub const blank = "___"

pub fn without_blanks(text: Str) -> List<Str> {
  claim result == text.word_list().filter(word => word != blank)

  text.words().filter(word => word != blank)
}

pub fn words_without_blanks(passage: [Text]) -> List<Str> {
  claim result == passage.flat_map(text => text.word_list()).filter(word => word != blank)

  passage.flat_map(text => without_blanks(text))
}
