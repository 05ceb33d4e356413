Route 1: trash, Monday, truck Packer
  odd numbers on Mill Street
  even numbers on Mill St from First Ave to the bridge, week A
