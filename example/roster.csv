name,shift,available,first break,lunch,second break
Ana,08:00-16:00,08:00-17:00,09:45-10:00 (09:15-11:00),12:30-13:00 (10:45-13:45),14:30-14:45 (13:30-15:15)
Ben,08:00-16:00,,10:00-10:15 (09:15-11:00),12:30-13:00 (10:45-13:45),14:30-14:45 (13:30-15:15)
Chloe,08:00-16:00,08:00-16:30,10:00-10:15 (09:15-11:00),12:00-12:30,14:30-14:45 (13:30-15:15)
Dev,08:00-16:00,,09:45-10:00 (09:15-11:00),11:30-12:00 (10:45-13:45),14:15-14:30 (13:30-15:15)
Elif,08:00-12:00,,09:45-10:00 (09:15-11:00),,
Femi,08:00-16:00,,10:15-10:30 (09:15-11:00),12:30-13:00 (10:45-13:45),14:15-14:30 (13:30-15:15)
Grace,08:30-16:30,08:30-17:00,10:15-10:30 (09:45-11:30),12:30-13:00 (11:15-14:15),14:45-15:00 (14:00-15:45)
Hugo,08:30-13:00,08:30-15:00,10:45-11:00 (09:45-11:30),,
Ines,09:00-17:00,09:00-17:30,11:15-11:30 (10:15-12:00),13:00-13:30 (11:45-14:45),15:30-15:45 (14:30-16:15)
Jun,09:00-17:00,,11:15-11:30 (10:15-12:00),13:00-13:30,15:15-15:30 (14:30-16:15)
Kofi,09:00-17:00,,10:45-11:00 (10:15-12:00),12:30-13:00 (11:45-14:45),15:30-15:45 (14:30-16:15)
Lena,09:30-17:30,09:00-19:00,11:15-11:30 (10:45-12:30),13:30-14:00 (12:15-15:15),16:00-16:15 (15:00-16:45)
Mateo,09:30-17:30,09:30-18:30,11:45-12:00 (10:45-12:30),13:30-14:00 (12:15-15:15),15:30-15:45 (15:00-16:45)
Noor,10:00-18:00,09:00-19:00,12:00-12:15 (11:15-13:00),14:00-14:30 (12:45-15:45),16:15-16:30 (15:30-17:15)
Omar,10:00-18:00,09:30-19:00,12:00-12:15 (11:15-13:00),13:30-14:00 (12:45-15:45),16:00-16:15 (15:30-17:15)
Priya,11:00-19:00,10:00-20:00,13:00-13:15 (12:15-14:00),14:30-15:00 (13:45-16:45),17:15-17:30 (16:30-18:15)
Quinn,12:00-20:00,,14:15-14:30 (13:15-15:00),16:00-16:30 (14:45-17:45),18:00-18:15 (17:30-19:15)
Rosa,12:00-20:00,11:00-20:00,14:00-14:15 (13:15-15:00),16:00-16:30 (14:45-17:45),18:15-18:30 (17:30-19:15)
Sam,12:00-20:00,,13:45-14:00 (13:15-15:00),16:30-17:00 (14:45-17:45),18:30-18:45 (17:30-19:15)
Tomas,14:00-20:00,13:00-20:00,16:15-16:30 (15:15-17:00),,
