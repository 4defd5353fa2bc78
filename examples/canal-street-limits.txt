title Canal Street, Friday night

# west south east north, in meters
area 0 0 300 200

#                        x    y  distance  63 125 250 500  1k  2k  4k  8k
source Generator:       58  138      7     84  82  77  73  70  67  62  55
source The Anchor bar: 150   62      3     88  83  76  76  74  70  63  54
source Café Luna:      196   48      3     74  72  69  71  69  64  58  50
source Loading dock:   244  146     10     76  73  70  69  68  66  61  53

#                            from       to     loss, one or by band
wall Generator screen:     40 124    76 124    6  8 10 12 15 18 20 20
wall Generator screen:     76 124    76 150    6  8 10 12 15 18 20 20
wall Patio wall:          128  76   170  76    5  6  8 10 12 14 16 18
berm Dock berm:           206 166   222 120    8
berm Dock berm:           222 120   268 108    8

address 4 Mill Lane:       52   84
address 17 Mill Lane:      24  176
address 12 Canal Street:  146  112
address 30 Canal Street:  104   36
address Alder School:     150  172
address Riverside Flats:  256   72

#                        dB(A)  63 125 250 500  1k  2k  4k  8k
limit Homes 22:00-07:00:   50   62   -   -   -   -   -   -   -
limit Shops:               60
zone Shops: 80 20  220 20  220 70  80 70
