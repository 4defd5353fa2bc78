title Ward Street
area 0 0 200 100
source Hospital generator: 60 50  5  80 78 75 72 70 66 60 52
source Bar: 150 50  5  80 78 75 72 70 66 60 52
address 8 Ward Street: 100 50
limit Night: 58
exempt Hospital generator
