# A seminar, a lab, a lunch and a lecture, with a few chats around them.
people: Ana, Ben, Cleo, Dev, Esi, Finn
people: Gus, Hana, Ivo, Juno, Kai, Lena

08:45 Ana, Ben
08:50 Ana, Cleo
[Seminar] 09:00-09:50 Ana, Ben, Cleo, Dev, Esi, Finn
[Lab] 09:00-10:30 Gus, Hana, Ivo, Juno, Kai
09:20 Dev, Esi   # a word aside, during the seminar
10:40-11:00 Dev, Finn
[Lunch] 11:15-12:00 Esi, Finn, Gus, Hana
[Lecture] 12:30-13:20 Gus, Hana, Ivo, Juno, Kai
13:40 Kai, Lena
