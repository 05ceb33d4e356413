number,street
101,Mill Street
103,Mill Street
107,Mill Street
102,Mill Street
104,Mill Street
