# The record of each layout, oldest first. A new one gets a new line, which test/layout.sh prints.
# The columns are:
# 1. Its `layout_version`.
# 2. Its fingerprint, which test/layout.sh checks. Only change this if it has moved while the
#    table's bytes and their meaning haven't, as when hosts/c/trace.c changes or a type is renamed.
#    Say in the commit how you know.
# 3. Its layout number with 256 slots, and
# 4. the checksum of the table that hosts/c/image.c parks. Builds that are already in use have these
#    two, so never change them. test/swap.sh checks them for the last line.
1 3973094361
2 1392299748
3 117015293 3000256 4027233815
