# The main building, with a workshop on its north side.
floor 0 0 1800 800
floor 1200 800 1800 1200
panel 0 400

forbid 500 250 900 800 fuel store
forbid 1200 0 1500 250 escape route

# Left from last season.
tray 0 400 300 400
tray 300 100 300 400
tray 1050 400 1800 400

point 150 700 radio
point 700 100 snow melter
point 1050 700 heater
point 1400 1100 lathe
point 1700 950 charger
point 1700 100 freezer
