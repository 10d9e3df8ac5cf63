Standings on 2027-01-08

who         tier        usage  credit  allowance   owed  recovers
aurora      throttled  21,060       0     20,000  2,100  2027-01-09
  lighting  throttled  15,660       0     10,000      0  2027-01-11
    ann     throttled  15,200       0      5,000      0  2027-01-13
    bo      normal        460       0      5,000      0
  fx        repaying    5,400       0     10,000  2,100
    ann     normal        300       0      2,500      0
    cy      repaying    5,100       0      7,500  2,100
brine       in credit     960   2,240     10,000      0
  comp      in credit     960   2,240     10,000      0
    dee     boosted       960       0      5,000      0
    eli     in credit       0   2,240      5,000      0
