# Each layout version, with its fingerprint from test/layout.sh. A new layout gets a new line.
# Only change a line if the fingerprint has moved while the table's bytes and their meaning haven't,
# as when hosts/c/trace.c changes or a type is renamed. Say in the commit how you know.
1 3973094361
2 1392299748
3 117015293
