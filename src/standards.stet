// What each paper asks of a crossword, on each day that it runs one.
import format { Flat }
import json { Json }
import time { Date }
import ./clue_text { Giveaways }
import ./history { PaperId }
import ./no_repeats { Repeats }
import ./shape { Dimensions, Percent, Symmetries }
import ./theming { ThemeSize }
import ./word_list { Rating }
import ./wording

pub data Standards { papers: List<Paper> }
  where are_distinct(papers.map(paper => paper.id())), "has two papers with the same name"

// A paper's `rules` apply to all of its editions, as well as each edition's own.
pub data Paper { name: Name, rules: List<Rule> = [], editions: List<Edition> }
  where are_distinct(editions.flat_map(edition => edition.days)), "lists a day twice"

pub type Name = Text where not wording.shows_nothing(it), "can't be blank"

// `pass_mark` is the lowest vocabulary score that passes, after penalties.
pub data Edition { days: List<Weekday>, pass_mark: Int, rules: List<Rule> = [] }

// A rule with no penalty is mandatory. Otherwise each finding takes that much off the score.
pub data Rule { check: Flat<Check>, penalty: u32? = none }

pub type Check =
  | size(Sizes)
  | symmetry(AnyOf)
  | connected
  | all_checked
  | max_blocks(BlockLimit)
  | max_entries(Count)
  | max_rebus(Count)
  | min_length(Length)
  | min_rating(MinRating)
  | no_obscure_crossings(Obscure)
  | no_duplicates
  | no_giveaways(Giveaways)
  | max_clue_length(Length)
  | no_repeats(Repeats)
  | theme(ThemeSize)

pub data Sizes { allowed: List<Dimensions> } where not allowed.is_empty(), "must allow a size"
pub data AnyOf { any_of: Symmetries }
pub data BlockLimit { percent: Percent }
pub data Count { count: Size }
pub data Length { length: Size }
pub data MinRating { rating: Rating }
pub data Obscure { below: Rating }

pub Check is Json { tag = :member("rule") }
pub Standards is Json

pub table Weekday | title: Str {
  monday          | "Monday"
  tuesday         | "Tuesday"
  wednesday       | "Wednesday"
  thursday        | "Thursday"
  friday          | "Friday"
  saturday        | "Saturday"
  sunday          | "Sunday"
}

pub fn Weekday.of_date(date: Date) -> Weekday { Weekday.all[date.weekday() - 1] }

// Unknown names are refused, since a misspelled one would silently drop a paper's rule.
pub fn parse(text: Str) -> Standards { json.decode_strict<Standards>(text.trim_prefix("\u{feff}")) }

pub fn Paper.id(self) -> PaperId { PaperId.of(@name) }

// Returns none if the paper runs no crossword on that day.
pub fn Paper.edition_on(self, day: Weekday) -> read Edition? {
  @editions.first_where(edition => edition.days.has(day))
}

// Returns all that an edition is judged by. Some papers can't print a rebus, so none is allowed
// unless a rule says how many.
pub fn Paper.rules_for(self, edition: Edition) -> List<Rule> {
  claim result[..@rules.size + edition.rules.size] == @rules + edition.rules
  claim if @mentions_rebus(edition) {
    result.size == @rules.size + edition.rules.size
  } else {
    result[@rules.size + edition.rules.size..] is [last]
      and last.penalty is none
      and last.check.value is :max_rebus(limit)
      and limit.count == 0
  }

  var rules = @rules + edition.rules
  if not rules.any(rule => rule.check.value is :max_rebus(_)) {
    rules.push(Rule { check: Flat(Check.max_rebus(Count { count: 0 })) })
  }

  rules
}

// This is only for the library's callers, who can use any `pub` method of a Paper.
pub fn Paper.repeat_rules_on(self, date: Date) -> List<Repeats> { no_repeats.rules_on(date, self) }

pub spec fn Paper.mentions_rebus(self, edition: Edition) -> Bool {
  any rule in @rules + edition.rules { rule.check.value is :max_rebus(_) }
}

fn are_distinct<T: Key + Copy>(items: [T]) -> Bool { Set.of(items).size == items.size }
