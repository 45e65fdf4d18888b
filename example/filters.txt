# Wrist joints on their limits while welding
kind = "limit" and joint in (4, 6) and program starts_with "weld"

# Any approach to a wrist flip
kind = "flip"
