number,street
101,Mill Street
103,Mill Street
105,Mill Street
109,Mill Street
111,Mill Street
113,Mill Street
115,Mill Street
102,Mill Street
104,Mill Street
106,Mill Street
108,Mill Street
110,Mill Street
112,Mill Street
112A,Mill Street
201,Mill Street
203,Mill Street
202,Mill Street
1,Mill Lane
2,Mill Lane
3,Mill Lane
4,Mill Lane
1,First Avenue
5,First Avenue
11,First Avenue
15,First Avenue
21,First Avenue
2,First Avenue
12,First Avenue
14,First Avenue
22,First Avenue
1,Cooper Alley
3,Cooper Alley
5,Cooper Alley
7,Cooper Alley
2,Cooper Alley
6,Cooper Alley
