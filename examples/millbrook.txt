Proposed dates:
Job       Street        First day   Last day    Shares with
deck      Mill Bridge   2027-03-13  2027-03-17  gas
railings  North Bridge  2027-03-01  2027-03-04
gas       Mill Bridge   2027-03-15  2027-03-17  deck
fiber     Hill Road     2027-03-08  2027-03-10  P-7

Issued permits, unchanged:
Permit  Street     First day   Last day
P-7     Hill Road  2027-03-08  2027-03-12

Weekly detours in meters, with a limit of 6000:
Week of     Issued only  New version  Old version  Old version cuts off
2027-03-01            0            0     no route  Riverside
2027-03-08         2500         4100     no route  Orchards
2027-03-15            0         2400         2400

Placed only by the new version:
Job    Street     First day   Last day
fiber  Hill Road  2027-03-08  2027-03-10

Placed only by the old version:
Job     Street       First day   Last day    Why not now
drains  Quarry Lane  2027-03-08  2027-03-11  any dates cut off a neighborhood, along with other closures

Placed by neither:
Job     Street         Why not
paving  Orchard Close  closing this street alone cuts off a neighborhood
