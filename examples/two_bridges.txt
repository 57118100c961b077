Proposed dates:
Job       Street        First day   Last day    Shares with
deck      Mill Bridge   2027-03-05  2027-03-09  gas
railings  North Bridge  2027-03-01  2027-03-04
gas       Mill Bridge   2027-03-05  2027-03-06  deck

Issued permits, unchanged: none

Weekly detours in meters, with a limit of 3000:
Week of     Issued only  New version  Old version  Old version cuts off
2027-03-01            0         1800     no route  Riverside
2027-03-08            0         1200            0

Placed only by the new version:
Job  Street       First day   Last day
gas  Mill Bridge  2027-03-05  2027-03-06

Placed only by the old version: none

Placed by neither: none
