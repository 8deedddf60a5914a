#!/bin/sh
# Runs each command on a league far larger than a real one, in which every team is tied with every
# other, so that each rule is tried on a mini-table of the whole league.
set -eu
teams=${TEAMS:-100}

# The example's rules, with this league's teams.
names=$(seq -s , -f '"Team %g"' "$teams")
sed "s/\"teams\": .*/\"teams\": [$names],/" "$(dirname "$0")/../example/rules.json" > rules.json

awk -v teams="$teams" 'BEGIN {
  print "home,away,home_goals,away_goals"
  for (home = 1; home <= teams; home++)
    for (away = 1; away <= teams; away++)
      if (home != away) print "Team " home ",Team " away "," (home == 1 && away == 2 ? "," : "1,0")
}' > matches.csv

standings() {
  "$PROGRAM" "$@" --matches matches.csv --rules rules.json --home 'Team 1' --away 'Team 2' > out
}

standings table --score 1-0
test "$(grep -c '^ =1 ' out)" -eq "$teams"

standings captions --score 1-0
test "$(grep -c "No rule separates them from $((teams - 1)) other teams" out)" -eq "$teams"

standings compare
grep -q 'wrong on 16 of 16 scorelines' out
