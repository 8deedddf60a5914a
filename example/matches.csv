home,away,home_goals,away_goals
Avon,Brent,2,0
Calder,Derwent,1,0
Brent,Calder,2,0
Derwent,Avon,0,1
Brent,Derwent,3,1
Calder,Avon,,
