import ./response { Response }
import ./samples { birds, bypass, filler, from_everyone, lorries, marsh, sent_by, trains, writings }

fn clustered(responses: [Response]) -> List<List<Size>> { find(Corpus.new(writings(responses)), 2) }

test "copies cluster despite edits, additions and lost paragraph breaks" {
  responses = from_everyone([
    [lorries, bypass],
    [marsh, birds, trains],
    [marsh.replace("new", "awful"), birds, trains],
    [filler("alone", 30)],
    [marsh, filler("story", 200), birds, trains],
    ["{lorries} {bypass}"],
  ])
  expect clustered(responses) == [[1, 2, 4], [0, 5]]
}

test "two letters that share a paragraph stay apart" {
  responses =
    from_everyone([[trains, marsh], [trains, lorries], [trains, marsh], [trains, lorries]])
  expect clustered(responses) == [[0, 2], [1, 3]]
}

test "it takes two thirds of the phrases to be alike" {
  long: List<Text> = [filler("a", 15)]  // This has 12 phrases.
  expect clustered(from_everyone([long, long, [filler("a", 11)]])) == [[0, 1, 2]]
  expect clustered(from_everyone([long, long, [filler("a", 10)]])) == [[0, 1]]
  expect clustered(from_everyone([[filler("a", 10)], long, long])) == [[1, 2]]
}

test "one person who writes again and again isn't a cluster" {
  expect clustered(List.filled(5, sent_by("ann", marsh))).is_empty()
}

test "quoted and empty responses aren't a cluster" {
  expect clustered(from_everyone([["> {marsh}", "No."], ["> {marsh}", "Yes."], [], []])).is_empty()
}
