time,name,comment
0:12,Rina Das,Assalamu alaikum apu ❤️
0:48,Farzana Haque,1 er dam koto?
1:02,Nusrat Jahan,1 nibo
1:03,মিতা রায়,আপু ১ নম্বরটা নিবো
1:09,Rina Das,sold 1
1:15,Nusrat Jahan,1 nibo apu please
3:20,Shila Akter,book 2
3:22,Rina Das,২ নিব
3:31,Tania Islam,2 nibo 😍
3:40,Dipa Sen,#2 mine
5:05,মিতা রায়,৩ নং নেবো
5:09,Farzana Haque,3 khub sundor
5:30,Shila Akter,3 nibo?
7:44,Tania Islam,"4, 7 book"
7:50,Nusrat Jahan,sorry apu 1 nibo na
7:58,Dipa Sen,৪ চাই
8:10,Rina Das,4 nibo
12:01,Farzana Haque,12 nibo
12:01,Rina Das,১২ নিব
12:04,Shila Akter,1️⃣2️⃣ ✅
14:30,Lamia Khan,Delivery charge koto?
15:12,Dipa Sen,15 booked
15:40,Lamia Khan,15 chai na
16:05,Shila Akter,cancel 2
17:20,Farzana Haque,ager ta cancel
