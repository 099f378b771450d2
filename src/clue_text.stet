// The rules about what clues say.
import unicode
import ./findings { Finding }
import ./numbering { Entry }
import ./puzzle { Clue, Puzzle }
import ./wording

pub type Scope = own_clue | any_clue

pub data Giveaways {
  scope: Scope = :any_clue,
  // Answers with fewer letters, such as THE and AND, may appear in clues.
  min_length: Size = 0,
  // With "s" here, "cats" gives away CAT, and "cat" gives away CATS.
  endings: List<Text> = [],
}

// An ending is only put on or taken off a stem that's this long, or "be" would give away BED.
const min_stem_length = 3

// Finds each clue that has an answer in it, as a whole word or as several whole words in a row.
pub fn giveaways(puzzle: Puzzle, rule: Giveaways) -> List<Finding> {
  endings = rule.endings.map(ending => wording.as_answer(ending))
  var entries_by_form = Map<Text, List<Size>>(), longest = 0
  for index, entry in puzzle.entries {
    if entry.answer.size < rule.min_length { continue }
    for form in forms_of(entry.answer, endings) {
      longest = max(longest, form.size)
      entries_by_form.get_or_insert(form, []).push(index)
    }
  }

  puzzle.clues.flat_map(clue => {
    var given = Set<Size>()
    each_phrase(clue.text, longest, phrase => {
      if entries_by_form.get(phrase) is some(indexes) { given.extend(indexes) }
    })

    given.keys().sorted().filter_map(index => giveaway(clue, puzzle.entries[index], rule.scope))
  })
}

fn forms_of(answer: Str, endings: [Text]) -> List<Text> {
  var forms: List<Text> = [answer]
  for ending in endings {
    if answer.size >= min_stem_length { forms.push("{answer}{ending}") }
    if answer.strip_suffix(ending) is some(stem) and stem.size >= min_stem_length {
      forms.push(stem)
    }
  }

  forms
}

// Passes on each run of words that has at most `max_length` letters, written as an answer. A run
// may have tails in it, but never begins at one, or "reader's aid" would have SAID.
fn each_phrase(text: Str, max_length: Int, visit: fn(Str)) {
  words = wording.clue_words(text)
  for first in 0..words.size {
    if words[first].is_tail { continue }
    var phrase = ""
    for word in words[first..] {
      phrase.add(word.letters)
      if phrase.size > max_length { break }
      visit(phrase)
    }
  }
}

fn giveaway(clue: Clue, entry: Entry, scope: Scope) -> Finding? {
  if clue.label == entry.label {
    Finding { problem: :gives_away_own(entry.answer), clues: [clue.label] }
  } else if scope is :any_clue {
    Finding { problem: :gives_away(entry.answer), clues: [clue.label, entry.label] }
  } else {
    none
  }
}

// A clue's length is in characters, as a reader would count them.
pub fn long_clues(clues: [Clue], limit: Size) -> List<Finding> {
  clues.filter_map(clue => {
    length = unicode.grapheme_count(clue.text)
    if length <= limit { return none }
    Finding { problem: :long_clue(length, limit), clues: [clue.label] }
  })
}
