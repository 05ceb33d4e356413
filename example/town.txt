collect trash every week
collect recycling every other week

truck Packer: 2.5 m wide, 3.6 m high, 26 t
truck Mini: 1.9 m wide, 2.3 m high, 7.5 t

street Mill Street
  First Avenue at 100
  the bridge at 111 odd, 108 even
  Second Avenue at 200

street Mill Lane

street First Avenue
  Mill Street at 10
  Cooper Alley at 20

street Cooper Alley
  the arch at 5
  limit 2.2 m wide from the arch to the end
