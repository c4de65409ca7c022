date,alder,pool,reed,sedge
2027-01-01,4,1.5,0,2.2
2027-01-02,0.4,3.0,,10
2027-01-03,7.1,6.6,down,
2027-01-04,1,2,3,4
