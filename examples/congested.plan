# Oslo has more to send than its link carries in a tick, and more than the satellite can store.
node oslo  python3 examples/router.py --via sat --size 600 --send 0 perth 30 --send 0 perth 30 --send 0 perth 30
node sat   python3 examples/router.py
node perth python3 examples/router.py

contact oslo sat  from 2  to 4  delay 1 rate 1000
contact sat perth from 10 to 12 delay 2 rate 800
storage sat 1500
