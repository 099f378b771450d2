// Writes the standards' JSON for the tests of several modules. An empty list of rules is left out.
import json

pub fn standards_json(papers: [Text]) -> Text { object([array("papers", papers)]) }

pub fn paper_json(name: Str, rules: [Text] = [], editions: [Text] = []) -> Text {
  object([member("name", json.quote(name)), array("editions", editions)] + rules_member(rules))
}

pub fn edition_json(days: [Str], pass_mark: Int, rules: [Text] = []) -> Text {
  members = [array("days", days.map(day => json.quote(day))), member("pass_mark", "{pass_mark}")]
  object(members + rules_member(rules))
}

// Takes each of the rule's fields with its value.
pub fn rule_json(name: Str, fields: [(Str, Int)] = [], penalty: Int? = none) -> Text {
  var members: List<Text> = [member("rule", json.quote(name))]
  for (field, value) in fields { members.push(member(field, "{value}")) }
  if penalty is some(cost) { members.push(member("penalty", "{cost}")) }
  object(members)
}

pub fn symmetry_json(any_of: [Str]) -> Text {
  object([`"rule": "symmetry"`, array("any_of", any_of.map(name => json.quote(name)))])
}

pub fn theme_json(least: Int, most: Int, penalty: Int? = none) -> Text {
  rule_json("theme", [("min", least), ("max", most)], penalty)
}

fn rules_member(rules: [Text]) -> List<Text> {
  if rules.is_empty() { [] } else { [array("rules", rules)] }
}

fn member(name: Str, value: Str) -> Text { "{json.quote(name)}: {value}" }

fn array(name: Str, items: [Text]) -> Text { member(name, "[{items.join(", ")}]") }

fn object(members: [Text]) -> Text { "\{{members.join(", ")}}" }
