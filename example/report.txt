Route lines that couldn't be placed, and so serve nobody
  routes.txt:11 (Route 2, Thursday): both sides of Mill
    "Mill" is ambiguous: it could be Mill Street or Mill Lane
  routes.txt:20 (Route 4, Tuesday): Coper Alley
    there's no street called "Coper Alley"; perhaps Cooper Alley

Mill Street
  odd 101-109 (4 homes): SKIPPED, trash is due every week but comes only in week 1 of every 2
    routes.txt:11 (Route 2, Thursday): both sides of Mill
      couldn't be placed, but would cover homes here
    routes.txt:2 (Route 1, Monday, assumed to start in week 1): odd numbers on Mill Street from First Avenue to the bridge, every other week
      comes here, but not often enough
    routes.txt:3 (Route 1, Monday): odd numbers on Mill Street from the bridge to the end
      stops next to these homes
  even 108-110 (2 homes): SKIPPED, trash is never collected
    routes.txt:11 (Route 2, Thursday): both sides of Mill
      couldn't be placed, but would cover homes here
    routes.txt:4 (Route 1, Monday): even numbers on Mill St between 1st Ave and the bridge
      stops next to these homes
    routes.txt:5 (Route 1, Monday): even numbers on Mill St from 202 to 112
      stops next to these homes

Mill Lane
  odd 1-3 (2 homes): SKIPPED, trash is never collected
    routes.txt:11 (Route 2, Thursday): both sides of Mill
      couldn't be placed, but would cover homes here
  even 2-4 (2 homes): SKIPPED, trash is never collected
    routes.txt:11 (Route 2, Thursday): both sides of Mill
      couldn't be placed, but would cover homes here

First Avenue
  odd 11-15 (2 homes): SERVED TWICE, trash comes more than once every week
    routes.txt:6 (Route 1, Monday): First Avenue from the start to Cooper Alley
    routes.txt:10 (Route 2, Thursday): First Avenue from Mill Street to the end
  even 12-14 (2 homes): SERVED TWICE, trash comes more than once every week
    routes.txt:6 (Route 1, Monday): First Avenue from the start to Cooper Alley
    routes.txt:10 (Route 2, Thursday): First Avenue from Mill Street to the end

Cooper Alley
  odd 1-7 (4 homes): SKIPPED, recycling is never collected
    routes.txt:20 (Route 4, Tuesday): Coper Alley
      couldn't be placed, but would cover homes here
  odd 5-7 (2 homes): UNSUITABLE TRUCK for trash
    routes.txt:7 (Route 1, Monday): Cooper Alley
      truck Packer is 2.5 m wide, but the limit is 2.2 m wide (town file, line 20)
  even 2-6 (2 homes): SKIPPED, recycling is never collected
    routes.txt:20 (Route 4, Tuesday): Coper Alley
      couldn't be placed, but would cover homes here
  even 6 (1 home): UNSUITABLE TRUCK for trash
    routes.txt:7 (Route 1, Monday): Cooper Alley
      truck Packer is 2.5 m wide, but the limit is 2.2 m wide (town file, line 20)

Checked trash and recycling for 36 homes over a 2-week cycle.
Homes skipped: 16. Served twice: 4. Sent an unsuitable truck: 3.
Route lines not placed: 2.
