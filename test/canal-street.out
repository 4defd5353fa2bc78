Address          dB(A)    63   125   250   500    1k    2k    4k    8k  Loudest source
4 Mill Lane       50.8  62.1  57.8  51.0  48.1  45.2  41.1  34.5  26.0  The Anchor bar (48.1)
17 Mill Lane      58.8  66.8  64.8  59.8  55.8  52.8  49.8  44.8  37.8  Generator (58.8)
12 Canal Street   49.7  60.7  55.8  48.9  47.0  44.4  40.5  34.8  26.7  Loading dock (44.5)
30 Canal Street   54.3  63.7  58.9  52.1  51.7  49.6  45.5  38.6  29.7  The Anchor bar (53.7)
Alder School      47.8  57.4  53.2  47.1  44.6  42.4  39.4  34.0  26.1  Loading dock (45.0)
Riverside Flats   51.9  58.7  54.4  49.2  49.2  47.4  43.9  38.1  29.9  The Anchor bar (47.6)
