// The rules about what clues say.
import ./clue_words { ClueWord }
import ./findings { Finding }
import ./numbering { Entry }
import ./puzzle { Clue, Puzzle }
import ./wording

pub type Scope = own_clue | any_clue

pub data Giveaways {
  scope: Scope = :any_clue,
  // Answers with fewer letters, such as THE and AND, may appear in clues.
  min_length: Size = 0,
  // With "s" here, "cats" gives away CAT, and "cat" gives away CATS.
  endings: List<Text> = [],
}

// An ending is only put on or taken off a stem that's this long, or "be" would give away BED.
const min_stem_length = 3

// Finds each clue that has an answer in it, as a whole word or as several whole words in a row.
pub fn giveaways(puzzle: Puzzle, rule: Giveaways) -> List<Finding> {
  claim result.is_empty() == gives_nothing_away(puzzle, rule)
  claim reports_giveaways(result, puzzle, rule)

  endings = rule.endings.map(ending => wording.as_answer(ending))
  forms = index_forms(puzzle.entries, rule.min_length, endings)
  var found = List<Finding>()
  for at, clue in puzzle.clues {
    invariant reports_clues(found, puzzle.clues[..at], puzzle.entries, rule)

    given = spelled_entries(clue_words.split(clue.text), forms)
    prove every index, entry in puzzle.entries {
      given.has(index)
        == (entry.answer.size >= rule.min_length
          and has_answer(clue_words.split(clue.text), entry.answer, endings))
    }

    more = clue_findings(clue, given, puzzle.entries, rule.scope)
    prove every entry in puzzle.entries {
      if is_giveaway(clue, entry, rule) { is_reported(more, clue, entry) }
    }

    prove every finding in more {
      any entry in puzzle.entries {
        is_giveaway(clue, entry, rule) and names_giveaway(finding, clue, entry)
      }
    }

    found.append(more)
  }

  found
}

// Each way of writing an answer, with the indexes of the entries that it would give away.
data Forms { entries: Map<Text, List<Size>> = Map(), longest: Size = 0 }

fn index_forms(entries: [Entry], min_length: Size, endings: [Text]) -> Forms {
  claim are_forms_of(result, entries, min_length, endings)

  var forms = Forms {}
  for index, entry in entries {
    if entry.answer.size >= min_length { forms.add(forms_of(entry.answer, endings), index) }
  }

  forms
}

fn Forms.add(edit self, spellings: [Text], index: Size) {
  claim if (old self).knows_longest() { @knows_longest() }
  claim every phrase: Phrase, other: Size {
    @spells(phrase.letters, other)
      == ((old self).spells(phrase.letters, other)
        or (other == index and is_among(phrase.letters, spellings)))
  }

  for at, spelling in spellings {
    invariant every phrase: Phrase, other: Size {
      @spells(phrase.letters, other)
        == ((old self).spells(phrase.letters, other)
          or (other == index and is_among(phrase.letters, spellings[..at])))
    }

    @longest = max(@longest, spelling.size)
    @entries.get_or_insert(spelling, []).push(index)
  }
}

fn forms_of(answer: Text, endings: [Text]) -> List<Text> {
  claim every phrase: Phrase {
    is_among(phrase.letters, result) == is_form(phrase.letters, answer, endings)
  }

  var forms: List<Text> = [answer]
  for ending in endings {
    if answer.size >= min_stem_length { forms.push("{answer}{ending}") }
    if answer.strip_suffix(ending) is some(stem) and stem.size >= min_stem_length {
      forms.push(stem)
    }
  }

  forms
}

// Finds the entries that some run of these words spells. A run may have tails in it, but never
// begins at one, or "reader's aid" would have SAID. Nor does it cross an underscore.
fn spelled_entries(words: [ClueWord], forms: Forms) -> Set<Size> {
  proved require forms.knows_longest()
  claim every index: Size {
    result.has(index) == any first in 0..words.size {
      not words[first].is_tail and begins_with_form(words[first..], forms, index)
    }
  }

  var given = Set<Size>()
  for start in 0..words.size {
    invariant every index: Size {
      given.has(index) == any first in 0..start {
        not words[first].is_tail and begins_with_form(words[first..], forms, index)
      }
    }

    if not words[start].is_tail { add_leading_entries(edit given, words[start..], forms) }
  }

  given
}

fn add_leading_entries(edit given: Set<Size>, words: [ClueWord], forms: Forms) {
  proved require forms.knows_longest()
  claim every index: Size {
    given.has(index) == ((old given).has(index) or begins_with_form(words, forms, index))
  }

  var phrase = ""
  for at, word in words {
    invariant phrase.bytes == spelling(words, at) and are_in_a_row(words, at)
    invariant every index: Size {
      given.has(index)
        == ((old given).has(index)
          or any count in 1..=at { forms.spells(spelling(words, count), index) })
    }

    if at > 0 and word.follows_underscore { break }
    phrase.add(word.letters)
    if phrase.size > forms.longest {
      prove every count in at + 1..=words.size {
        spelling(words, count).size >= spelling(words, at + 1).size
      }

      break
    }

    if forms.entries.get(phrase) is some(indexes) { given.extend(indexes) }
  }
}

fn clue_findings(clue: Clue, given: Set<Size>, entries: [Entry], scope: Scope) -> List<Finding> {
  claim every index, entry in entries {
    if given.has(index) and is_in_scope(clue, entry, scope) { is_reported(result, clue, entry) }
  }

  claim every finding in result {
    any index, entry in entries {
      given.has(index) and is_in_scope(clue, entry, scope) and names_giveaway(finding, clue, entry)
    }
  }

  given.keys().sorted().filter_map(index => giveaway(clue, entries[index], scope))
}

fn giveaway(clue: Clue, entry: Entry, scope: Scope) -> Finding? {
  if clue.label == entry.label {
    Finding { problem: :gives_away_own(entry.answer), clues: [clue.label] }
  } else if scope is :any_clue {
    Finding { problem: :gives_away(entry.answer), clues: [clue.label, entry.label] }
  } else {
    none
  }
}

// A clue's length is in characters, as a reader would count them.
pub fn long_clues(clues: [Clue], limit: Size) -> List<Finding> {
  claim result.is_empty() == every clue in clues { wording.length(clue.text) <= limit }
  claim reports_long_clues(result, clues, limit)

  clues.filter_map(clue => {
    length = wording.length(clue.text)
    if length <= limit { return none }
    Finding { problem: :long_clue(length, limit), clues: [clue.label] }
  })
}

// The rest of this file says what a giveaway is, for the claims above. It takes a clue's words, and
// which of them are tails or follow an underscore, from `clue_words`.

pub spec fn gives_nothing_away(puzzle: Puzzle, rule: Giveaways) -> Bool {
  every clue in puzzle.clues {
    every entry in puzzle.entries { not is_giveaway(clue, entry, rule) }
  }
}

spec fn is_giveaway(clue: Clue, entry: Entry, rule: Giveaways) -> Bool {
  is_in_scope(clue, entry, rule.scope)
    and entry.answer.size >= rule.min_length
    and has_answer(
      clue_words.split(clue.text),
      entry.answer,
      rule.endings.map(ending => wording.as_answer(ending)),
    )
}

spec fn is_in_scope(clue: Clue, entry: Entry, scope: Scope) -> Bool {
  scope is :any_clue or clue.label == entry.label
}

// Some run of words spells the answer. It begins anywhere but at a tail, and crosses no underscore.
spec fn has_answer(words: [ClueWord], answer: Text, endings: [Text]) -> Bool {
  any first in 0..words.size {
    not words[first].is_tail and any count in 1..=words.size - first {
      are_in_a_row(words[first..], count)
        and is_form(spelling(words[first..], count), answer, endings)
    }
  }
}

// No underscore comes between the first `count` words.
spec fn are_in_a_row(words: [ClueWord], count: Int) -> Bool {
  every at, word in words {
    if 0 < at < count { not word.follows_underscore }
  }
}

// The letters of the first `count` words.
spec fn spelling(words: [ClueWord], count: Int) -> [u8] {
  if 0 < count <= words.size {
    spelling(words, count - 1) + words[count - 1].letters.bytes
  } else {
    []
  }
}

spec fn is_form(phrase: [u8], answer: Text, endings: [Text]) -> Bool {
  phrase == answer.bytes or any ending in endings {
    (answer.size >= 3 and phrase == answer.bytes + ending.bytes)
      or (phrase.size >= 3 and answer.bytes == phrase + ending.bytes)
  }
}

pub spec fn reports_giveaways(found: [Finding], puzzle: Puzzle, rule: Giveaways) -> Bool {
  reports_clues(found, puzzle.clues, puzzle.entries, rule)
}

spec fn reports_clues(found: [Finding], clues: [Clue], entries: [Entry], rule: Giveaways) -> Bool {
  (every finding in found {
    any clue in clues {
      any entry in entries {
        is_giveaway(clue, entry, rule) and names_giveaway(finding, clue, entry)
      }
    }
  })
    and every clue in clues {
      every entry in entries {
        if is_giveaway(clue, entry, rule) { is_reported(found, clue, entry) }
      }
    }
}

spec fn is_reported(found: [Finding], clue: Clue, entry: Entry) -> Bool {
  any finding in found { names_giveaway(finding, clue, entry) }
}

spec fn names_giveaway(finding: Finding, clue: Clue, entry: Entry) -> Bool {
  finding.squares.is_empty()
    and if clue.label == entry.label {
      finding.problem == :gives_away_own(entry.answer) and finding.clues == [clue.label]
    } else {
      finding.problem == :gives_away(entry.answer) and finding.clues == [clue.label, entry.label]
    }
}

pub spec fn reports_long_clues(found: [Finding], clues: [Clue], limit: Int) -> Bool {
  long = clues.filter(clue => wording.length(clue.text) > limit)
  found.size == long.size and every i, clue in long {
    found[i].is_about_only(clue.label)
      and found[i].problem is :long_clue(length, most)
      and length == wording.length(clue.text)
      and most == limit
  }
}

// Any bytes at all. The words of a run needn't make a Text that the code ever builds.
spec data Phrase { letters: List<u8> }

spec fn is_among(phrase: [u8], texts: [Text]) -> Bool {
  any text in texts { text.bytes == phrase }
}

spec fn Forms.spells(self, phrase: [u8], index: Size) -> Bool {
  any form, indexes in @entries { form.bytes == phrase and indexes.has(index) }
}

spec fn Forms.knows_longest(self) -> Bool {
  every form, _ in @entries { form.size <= @longest }
}

spec fn are_forms_of(forms: Forms, entries: [Entry], min_length: Int, endings: [Text]) -> Bool {
  forms.knows_longest() and every phrase: Phrase, index: Size {
    forms.spells(phrase.letters, index)
      == (index < entries.size
        and entries[index].answer.size >= min_length
        and is_form(phrase.letters, entries[index].answer, endings))
  }
}

spec fn begins_with_form(words: [ClueWord], forms: Forms, index: Size) -> Bool {
  any count in 1..=words.size {
    are_in_a_row(words, count) and forms.spells(spelling(words, count), index)
  }
}
