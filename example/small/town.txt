collect trash every week
truck Packer: 2.5 m wide, 26 t

street Mill Street
  First Avenue at 100
  the bridge at 106
  limit 7.5 t from the bridge to the end
