date: 2027-01-07

07:00 arrive Babies: Malar
07:00 arrive Toddlers: Devi, Rani
07:15 arrive Babies: Kavin, Kayal, Nila
07:20 arrive Toddlers: Ravi, Sita, Tharushi
07:40 arrive Babies: Amal
08:05 move Babies: Rani
10:00 feed: Kavin, Kayal
10:25 fed: Kavin, Kayal
11:00 break: Devi
11:15 back: Devi
12:30 pickup: Amal
14:00 seen Toddlers: Ravi, Sita, Tharushi
16:30 pickup: Kavin, Kayal, Nila, Ravi, Tharushi
16:40 leave: Devi
17:00 gone: Sita
17:00 leave: Malar, Rani
