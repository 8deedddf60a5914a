#!/bin/sh
# Runs each command on a league far larger than a real one, in which every team is tied with every
# other, so that each rule is tried on a mini-table of the whole league.
set -eu
teams=${TEAMS:-100}

# Writes the matches for that many teams, and the example's rules with those teams listed.
league() {
  awk -v teams="$1" 'BEGIN {
    print "home,away,home_goals,away_goals"
    for (home = 1; home <= teams; home++)
      for (away = 1; away <= teams; away++)
        if (home != away)
          print "Team " home ",Team " away "," (home == 1 && away == 2 ? "," : "1,0")
  }' > matches.csv

  names=$(seq -s , -f '"Team %g"' "$1")
  sed "s/\"teams\": .*/\"teams\": [$names],/" "$(dirname "$0")/../example/rules.json" > rules.json
}

standings() {
  "$PROGRAM" "$@" --matches matches.csv --rules rules.json --home 'Team 1' --away 'Team 2' > out
}

league "$teams"
standings table --score 1-0
test "$(grep -c '^ =1 ' out)" -eq "$teams"

standings captions --score 1-0
test "$(grep -c "No rule separates them from $((teams - 1)) other teams" out)" -eq "$teams"

standings compare
grep -q 'wrong on 16 of 16 scorelines' out

# All four options at once. Every team has the largest deduction, so they're all still tied.
cat > rules.json <<END
{
  "tiebreakers": [["head_to_head_points", "head_to_head_goal_difference"], "goal_difference"],
  "start_again": "after_head_to_head",
  "min_meetings": 2,
  "deductions": {$(seq -s , -f '"team %g": 9999' "$teams")}
}
END
standings table --score 1-0
test "$(grep -c '^ =1 ' out)" -eq "$teams"
test "$(grep -c ': 9,999 points deducted$' out)" -eq "$teams"

standings captions --score 1-0
test "$(grep -c 'a deduction of 9,999. No rule separates' out)" -eq "$teams"

standings compare
grep -q 'wrong on 16 of 16 scorelines' out

# All but one go through. They're all level at 1-0, but Team 1 are last if they lose.
echo "{\"tiebreakers\": [\"head_to_head_points\"], \"qualify\": $((teams - 1))}" > rules.json
standings table --score 0-1
tail -n 2 out | head -n 1 | grep -qx -- '--*'

standings captions --score 1-0
test "$(grep -c 'their qualification is undecided.$' out)" -eq "$teams"

standings compare
grep -q 'wrong on 16 of 16 scorelines' out
grep -q 'they go through.$' out

# The most scorelines that may be asked for, on a season of a real size.
league 20
standings compare --more 20
grep -q 'wrong on 441 of 441 scorelines' out
