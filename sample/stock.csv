number,name,pieces,price
1,Red Dhakai jamdani,1,"4,500"
2,Blue Tangail cotton,3,1250
৩,সবুজ রাজশাহী সিল্ক,২,৩২০০
4,Black half silk,2,1850
5,Yellow Monipuri,1,2100
7,White and red garad,2,3800
12,Maroon Mirpur katan,1,6500
15,Indigo batik cotton,4,950
