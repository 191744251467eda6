# Elm Court. A ring main feeds two risers from either end, and one heater on the
# west riser makes everyone's hot water, apart from the lodge's, which has none.
#
#              street
#                | stopcock
#   west ----- cellar ----- east
#     |  west-foot  east-foot  |
#     +--------- tie ----------+
COLD street cellar west east top boiler-in
HOT boiler-out hot-west hot-east
MAIN street

VALVE stopcock street cellar
VALVE west-foot cellar west
VALVE east-foot cellar east
VALVE tie west east
VALVE top-floor east top

VALVE boiler-feed west boiler-in
HEATER boiler boiler-in boiler-out
PIPE boiler-out hot-west
VALVE hot-link hot-west hot-east

APARTMENT lodge cellar
APARTMENT 1W west hot-west
APARTMENT 1E east hot-east
APARTMENT 2E top hot-east
