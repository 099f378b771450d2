// The rules about which words fill the grid.
import ./findings { Finding }
import ./grid { Square }
import ./numbering { Entry }
import ./word_list { Rating, WordList }

// The mean of the entries' ratings, rounded down. It's 0 if there are no entries.
pub fn score(entries: [Entry], words: WordList) -> Int {
  if entries.is_empty() { return 0 }
  entries.sum(entry => Int(words.rating(entry.answer))) / entries.size
}

pub fn low_rated(entries: [Entry], words: WordList, min_rating: Rating) -> List<Finding> {
  entries.filter_map(entry => {
    rating = words.rating(entry.answer)
    if rating >= min_rating { return none }
    Finding { problem: :low_rated(entry.answer, rating, min_rating), clues: [entry.label] }
  })
}

// Finds each square whose two words are both rated below `below`, where a solver could only guess.
pub fn obscure_crossings(entries: [Entry], words: WordList, below: Rating) -> List<Finding> {
  obscure = entries.filter(entry => words.rating(entry.answer) < below)
  var downs = Map<Square, Size>()
  for index, entry in obscure {
    if entry.label.direction is :down {
      for square in entry.squares() { downs[square] = index }
    }
  }

  obscure.filter(entry => entry.label.direction is :across).flat_map(across => {
    across.squares().filter_map(square => {
      down = obscure[try downs.get(square)]
      Finding {
        problem: :obscure_crossing(across.answer, down.answer),
        squares: [square],
        clues: [across.label, down.label],
      }
    })
  })
}

pub fn duplicate_answers(entries: [Entry]) -> List<Finding> {
  entries.group_by(entry => entry.answer).filter_map((answer, group) => {
    if group.size == 1 { return none }
    Finding { problem: :duplicate(answer), clues: group.map(entry => entry.label) }
  })
}
