quantum 4
switch 1

# name   arrival  cpu [io cpu]...
compile  0        24
editor   1        2 10 2 30 1
backup   3        9 5 6
