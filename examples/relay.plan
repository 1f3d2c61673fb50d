# Two ground stations that can only reach each other through a passing satellite.
node oslo  python3 examples/router.py --via sat --send 0 perth 30 --send 1 perth 5
node sat   python3 examples/router.py
node perth python3 examples/router.py --via sat --send 4 oslo 30 --send 13 oslo 30

contact oslo sat  from 2  to 4  delay 1
contact sat perth from 10 to 12 delay 2
contact oslo sat  from 18 to 20 delay 1
