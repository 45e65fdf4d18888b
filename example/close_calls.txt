# For --stays. Any time on or past a soft limit
kind = "limit"

# Less than two degrees from one
kind = "warning" and margin < 2000

# The wrist within a degree of a flip, or in the band for over a tenth of a second
kind = "flip" and (margin < 1000 or duration > 100000)
