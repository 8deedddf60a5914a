# The older module needs no packages.
# files: legacy/scoreboard.py
