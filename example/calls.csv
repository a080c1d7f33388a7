time,calls
08:00,10
08:15,11
08:30,14
08:45,16
09:00,18
09:15,23
09:30,28
09:45,31
10:00,34
10:15,35
10:30,38
10:45,38
11:00,38
11:15,37
11:30,35
11:45,35
12:00,33
12:15,31
12:30,29
12:45,26
13:00,26
13:15,27
13:30,28
13:45,30
14:00,31
14:15,31
14:30,34
14:45,35
15:00,35
15:15,34
15:30,35
15:45,32
16:00,33
16:15,31
16:30,27
16:45,24
17:00,23
17:15,20
17:30,18
17:45,16
18:00,13
18:15,12
18:30,11
18:45,9
19:00,8
19:15,8
19:30,9
19:45,6
