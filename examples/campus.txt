# Two circles of friends, who seldom mix.
people: Ana, Ben, Cleo, Dev, Esi
people: Finn, Gus, Hana, Ivo, Juno

09:00 Ana, Ben
09:10 Ben, Cleo
09:30 Ivo, Juno    # Juno's only meeting
09:50 Ben, Dev
10:10 Ana, Cleo
10:30 Dev, Esi
10:50 Cleo, Esi
11:20 Esi, Hana    # the first meeting of the two circles
11:50 Hana, Finn
12:20 Finn, Gus
12:50 Hana, Gus
13:20 Ben, Ivo     # the second
13:50 Gus, Ivo
