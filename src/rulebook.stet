// The competition's rules, which the crew supplies as JSON.
import format { Flat }
import json { Json }
import system

// What a rule compares. More is always better.
pub table Figure  | label: Str {
  points          | "points"
  goal_difference | "goal difference"
  goals_scored    | "goals scored"
  away_goals      | "away goals"
  wins            | "wins"
}

pub fn Figure.show(self, value: Int) -> Text {
  if self is :goal_difference and value > 0 { "+{value}" } else { "{value}" }
}

// A head-to-head rule takes its figure from the tied teams' mini-table, and any other rule from the
// season's totals. legacy/scoreboard.py knows the rules by these same names.
pub table Rule                 | figure: Figure   | is_head_to_head: Bool {
  points                       | :points          | false
  goal_difference              | :goal_difference | false
  goals_scored                 | :goals_scored    | false
  away_goals                   | :away_goals      | false
  wins                         | :wins            | false
  head_to_head_points          | :points          | true
  head_to_head_goal_difference | :goal_difference | true
  head_to_head_goals_scored    | :goals_scored    | true
  head_to_head_away_goals      | :away_goals      | true
  head_to_head_wins            | :wins            | true
}

// Rules that are all read from one mini-table, before any of its teams start again.
pub type Block = List<Rule>
  where not it.is_empty() and it.all(rule => rule.is_head_to_head),
    "must be a list of one or more head-to-head rules"

// One entry of the tiebreakers.
pub type Step = single(Rule) | block(Block)

Step is Json { tag = :untagged }

pub fn Step.rules(self) -> List<Rule> {
  match self {
    :single(rule) => [rule]
    :block(rules) => rules
  }
}

pub fn Step.is_head_to_head(self) -> Bool {
  match self {
    :single(rule) => rule.is_head_to_head
    :block(_) => true
  }
}

// Which splits send the teams that they leave tied back to the first tiebreaker.
pub type StartAgain = always | after_head_to_head

// How many matches with a score every pair of tied teams needs, before their mini-table counts.
pub type Meetings = Int where it >= 1

pub type Deduction = Int where 1 <= it <= 9999

// As with goals, the limit keeps a season's totals from overflowing.
pub type Points = Int where 0 <= it <= 9999

// Each field is a key of the rules file, so a new one has to be added to `allowed_keys` too.
pub data Rulebook {
  win: Points = 3,
  draw: Points = 1,
  tiebreakers: List<Step>,
  start_again: StartAgain = :always,
  min_meetings: Meetings? = none,
  deductions: Map<Text, Deduction> = Map(),  // The names are as the rules spell them.
} where draw <= win, "a draw can't be worth more than a win"

Rulebook is Json { null_is_none = false }

// The steps in the order that they're tried. Points always come first.
pub fn Rulebook.steps(self) -> List<Step> { [Step.single(:points)] + @tiebreakers }

// The most lines that may have the same home team and the same away team.
pub type FixtureLimit = Int where it >= 1

// How many teams go through from the top of the table.
pub type Qualify = Int where it >= 1

// What's only for catching slips or showing who goes through stays out of the Rulebook, so that it
// can't change a place or a figure.
pub data RulesFile {
  book: Flat<Rulebook>,
  teams: List<Text>?,
  fixture_limit: FixtureLimit?,
  qualify: Qualify?,
}

RulesFile is Json { null_is_none = false }

// What the refusal of an unknown key offers. It's written by hand, and has to follow the fields of
// Rulebook and RulesFile. A test in rulebook.tests compares it with them.
const allowed_keys =
  "win, draw, tiebreakers, start_again, min_meetings, deductions, teams, fixture_limit or qualify"

pub fn parse(text: Str) -> RulesFile {
  json.decode_strict<RulesFile>(text) catch e { fail reworded(e) }
}

// Mends those of json's messages that wouldn't tell the crew what to put right.
//
// Each mend picks out its case by the exact wording of json's message or path, which a later Stet
// may change. The rules would still be refused, but with json's own advice, so each mend names the
// test that would then fail.
fn reworded(e: json.Error) -> json.Error {
  naming_unknown_key(e) else offering_block_rules(e) else naming_deducted_team(e) else e
}

// Of an unknown key, json says "line 1: wins isn't allowed here. Did you mean win?". But it names
// the key only if it's a near miss, and never lists the keys that are allowed.
//
// Tested by "any unknown key is named with its line…" in rulebook.tests.
fn naming_unknown_key(e: json.Error) -> json.Error? {
  reason = "{e.reason}"
  (subject, some(rest)) = reason.cut_text(" isn't allowed here") else return none
  line = subject.cut(':').0
  guess = rest.trim_prefix(".")
  advice = "{line}: \"{e.path}\" isn't allowed here.{guess} A key must be {allowed_keys}."
  json.Error { path: "", reason: system.unquoted_line(advice) }
}

// In place of a misspelt rule, json offers every rule, even inside a block.
//
// Tested by "wherever a word is misspelt…" in rulebook.tests.
fn offering_block_rules(e: json.Error) -> json.Error? {
  if not (e.has_wrong_form() and is_inside_block(e.path)) { return none }
  names = Rule.all.filter(rule => rule.is_head_to_head).map(rule => "{rule.name}")
  last = names.size - 1
  advice = "must be {names[..last].join(", ")} or {names[last]}"
  json.Error { ..e, reason: system.unquoted_line(advice) }
}

// The path of an entry has one index, as in tiebreakers[2], and that of a block's rule has two, as
// in tiebreakers[2][0].
fn is_inside_block(path: Str) -> Bool { path.starts_with("tiebreakers[") and path.contains("][") }

// In a message, json puts a * in place of a Map's key, but the crew needs the team's name.
//
// Tested by "a deduction for no team, or for one team twice…" in end_to_end/deductions.tests.
fn naming_deducted_team(e: json.Error) -> json.Error? {
  if not e.path.starts_with("deductions") { return none }
  e.with_logged_path(system.unquoted_line(e.path))
}
