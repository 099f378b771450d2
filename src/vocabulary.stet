// The rules about which words fill the grid.
import ./findings { Finding, blames_clue, blames_square }
import ./grid { Direction, Square }
import ./numbering { Entry, is_entered }
import ./word_list { Rating, WordList }

// The mean of the entries' ratings, rounded down. It's 0 if there are no entries.
pub fn score(entries: [Entry], words: WordList) -> Int {
  claim is_mean_rating(result, entries, words)

  if entries.is_empty() { return 0 }
  entries.sum(entry => Int(words.rating(entry.answer))) / entries.size
}

pub fn low_rated(entries: [Entry], words: WordList, min_rating: Rating) -> List<Finding> {
  claim result.is_empty() == every entry in entries { words.rating(entry.answer) >= min_rating }
  claim reports_low_rated(result, entries, words, min_rating)

  entries.filter_map(entry => {
    rating = words.rating(entry.answer)
    if rating >= min_rating { return none }
    Finding { problem: :low_rated(entry.answer, rating, min_rating), clues: [entry.label] }
  })
}

// Finds each square whose two words are both rated below `below`, where a solver could only guess.
pub fn obscure_crossings(entries: [Entry], words: WordList, below: Rating) -> List<Finding> {
  claim result.is_empty() == every square: Square { not is_guess(square, entries, words, below) }
  claim reports_crossings(result, entries, words, below)

  obscure = entries.filter(entry => words.rating(entry.answer) < below)
  acrosses = index_by_square(obscure, :across)
  downs = index_by_square(obscure, :down)
  prove every square: Square {
    is_guess(square, entries, words, below) == (acrosses.has(square) and downs.has(square))
  }

  var found = List<Finding>()
  for square, index in acrosses {
    invariant every finding in found { is_obscure_crossing(finding, entries, words, below) }
    invariant every finding in found {
      finding.squares.size == 1 and not _rest.has(finding.squares[0])
    }

    invariant every done: Square {
      blames_square(found, done) == (acrosses.has(done) and downs.has(done) and not _rest.has(done))
    }

    invariant found.all_distinct(finding => finding.squares)

    across = obscure[index]
    down = obscure[downs.get(square) else continue]
    finding = Finding {
      problem: :obscure_crossing(across.answer, down.answer),
      squares: [square],
      clues: [across.label, down.label],
    }

    prove names_crossing(finding, across, down) and entries.has(across) and entries.has(down)
    found.push(finding)
  }

  found
}

// Gives the index of the entry that runs through each square in this direction.
fn index_by_square(entries: [Entry], direction: Direction) -> Map<Square, Size> {
  claim every square, at in result {
    at < entries.size and entries[at].label.direction == direction and entries[at].covers(square)
  }

  claim every square: Square { result.has(square) == is_entered(entries, square, direction) }

  var indexes = Map<Square, Size>()
  for index, entry in entries {
    invariant every square: Square {
      if is_entered(entries[..index], square, direction) { indexes.has(square) }
    }

    if entry.label.direction == direction {
      for square in entry.squares() { indexes[square] = index }
    }
  }

  indexes
}

pub fn duplicate_answers(entries: [Entry]) -> List<Finding> {
  claim result.is_empty() == entries.all_distinct(entry => entry.answer)
  claim reports_duplicates(result, entries)

  groups = entries.group_by(entry => entry.answer)
  prove every answer, group in groups { group == entries.filter(entry => entry.answer == answer) }
  prove every answer, group in groups {
    group.size == entries.count(entry => entry.answer == answer)
  }

  prove entries.all_distinct(entry => entry.answer)
    == every entry in entries { entries.count(other => other.answer == entry.answer) == 1 }
  var found = List<Finding>()
  for answer, group in groups {
    invariant every finding in found { lists_duplicates(finding, entries) }
    invariant every finding in found { finding.problem is :duplicate(done) and not _rest.has(done) }
    invariant every entry in entries {
      _rest.has(entry.answer)
        or entries.count(other => other.answer == entry.answer) == 1
        or blames_clue(found, entry.label)
    }

    invariant found.all_distinct(finding => finding.problem)

    if group.size == 1 { continue }
    found.push(Finding { problem: :duplicate(answer), clues: group.map(entry => entry.label) })
  }

  found
}

// The rest of this file says what each rule asks and what it reports, for the claims above.

pub spec fn is_mean_rating(mean: Int, entries: [Entry], words: WordList) -> Bool {
  total = entries.sum(entry => Int(words.rating(entry.answer)))
  if entries.is_empty() {
    mean == 0
  } else {
    mean * entries.size <= total < (mean + 1) * entries.size
  }
}

pub spec fn reports_low_rated(
  found: [Finding],
  entries: [Entry],
  words: WordList,
  min_rating: Int,
) -> Bool {
  low = entries.filter(entry => words.rating(entry.answer) < min_rating)
  found.size == low.size and every i, entry in low {
    found[i].is_about_only(entry.label)
      and found[i].problem is :low_rated(answer, rating, least)
      and answer == entry.answer
      and rating == words.rating(entry.answer)
      and least == min_rating
  }
}

// Both of the square's words are obscure.
pub spec fn is_guess(square: Square, entries: [Entry], words: WordList, below: Int) -> Bool {
  (any entry in entries {
    is_across_at(entry, square) and words.rating(entry.answer) < below
  })
    and any entry in entries {
      is_down_at(entry, square) and words.rating(entry.answer) < below
    }
}

spec fn is_across_at(entry: Entry, square: Square) -> Bool {
  entry.label.direction is :across and entry.covers(square)
}

spec fn is_down_at(entry: Entry, square: Square) -> Bool {
  entry.label.direction is :down and entry.covers(square)
}

pub spec fn reports_crossings(
  found: [Finding],
  entries: [Entry],
  words: WordList,
  below: Int,
) -> Bool {
  (every square: Square {
    blames_square(found, square) == is_guess(square, entries, words, below)
  })
    and (every finding in found { is_obscure_crossing(finding, entries, words, below) })
    and found.all_distinct(finding => finding.squares)
}

spec fn is_obscure_crossing(
  finding: Finding,
  entries: [Entry],
  words: WordList,
  below: Int,
) -> Bool {
  any across in entries {
    words.rating(across.answer) < below and any down in entries {
      words.rating(down.answer) < below and names_crossing(finding, across, down)
    }
  }
}

spec fn names_crossing(finding: Finding, across: Entry, down: Entry) -> Bool {
  finding.problem == :obscure_crossing(across.answer, down.answer)
    and finding.clues == [across.label, down.label]
    and finding.squares is [square]
    and is_across_at(across, square)
    and is_down_at(down, square)
}

pub spec fn reports_duplicates(found: [Finding], entries: [Entry]) -> Bool {
  (every finding in found { lists_duplicates(finding, entries) })
    and (every entry in entries {
      entries.count(other => other.answer == entry.answer) == 1 or blames_clue(found, entry.label)
    })
    and found.all_distinct(finding => finding.problem)
}

spec fn lists_duplicates(finding: Finding, entries: [Entry]) -> Bool {
  finding.problem is :duplicate(answer)
    and finding.squares.is_empty()
    and finding.clues.size > 1
    and finding.clues == entries.filter(entry => entry.answer == answer).map(entry => entry.label)
}
