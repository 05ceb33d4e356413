Route 1: trash, Monday, truck Packer
  odd numbers on Mill Street from First Avenue to the bridge, every other week
  odd numbers on Mill Street from the bridge to the end
  even numbers on Mill St between 1st Ave and the bridge
  even numbers on Mill St from 202 to 112
  First Avenue from the start to Cooper Alley
  Cooper Alley

Route 2: trash, Thursday, truck Mini
  First Avenue from Mill Street to the end
  both sides of Mill

Route 3: recycling, Tuesday, truck Mini, week A
  Mill Street
  Mill Lane
  odd numbers on First Avenue

Route 4: recycling, Tuesday, truck Mini, week B
  First Avenue
  Coper Alley
