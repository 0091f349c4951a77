
1042314440 18743 28 2 4897
