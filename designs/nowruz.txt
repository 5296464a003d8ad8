# The Solar Hijri calendar, with a ball a minute, up to the Nowruz that begins 1500.

month Farvardin    31
month Ordibehesht  31
month Khordad      31
month Tir          31
month Mordad       31
month Shahrivar    31
month Mehr         30
month Aban         30
month Azar         30
month Dey          30
month Bahman       30
month Esfand       29 30  # the second length is for leap years

leap 1403 1408 1412 1416 1420 1424 1428 1432
cycle 33

start 1405-10-19 09:00
until 1500
balls 110

# These are the defaults.
beat 1m      # one ball is due this often
lift 12s     # from the tray to the top
ramp 1.5s    # from the top to the first rail, or from one rail to the next
tip 1s       # for a full rail to tip
gap 700ms    # the least time between two balls in the chute
chute 500ms  # for a ball in the chute to pass one rail
cam 4s       # for the cam to turn to the next month
