# A seminar, a lab, a lunch and a lecture, with a few chats around them.
people: Ana, Ben, Cleo, Dev, Esi, Finn
people: Gus, Hana, Ivo, Juno, Kai, Lena

08:45 Ana, Ben
08:50 Ana, Cleo
09:00-09:50 Ana, Ben, Cleo, Dev, Esi, Finn   # seminar
09:00-10:30 Gus, Hana, Ivo, Juno, Kai        # lab
09:20 Dev, Esi                               # a word aside, during the seminar
10:40-11:00 Dev, Finn
11:15-12:00 Esi, Finn, Gus, Hana             # lunch
12:30-13:20 Gus, Hana, Ivo, Juno, Kai        # lecture
13:40 Kai, Lena
