date,event,who,units,deadline
2027-01-04,boost,aurora/fx,6000,2027-01-06
2027-01-04,job,aurora/fx/cy,9000,
2027-01-05,job,aurora/fx/cy,3500,
2027-01-05,job,aurora/lighting/bo,900,
2027-01-06,killed,brine/comp/dee,8000,
2027-01-06,lent,brine/comp/eli,7000,
2027-01-07,job,aurora/lighting/ann,14000,
2027-01-07,job,brine/comp/dee,1200,
2027-01-08,job,aurora/lighting/ann,4000,
2027-01-08,job,aurora/fx/ann,300,
2027-01-08,boost,brine/comp/dee,2000,2027-01-12
