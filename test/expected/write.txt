1 A0417U 26214C   27001.00000000  .00004521  00000-0  10000-2 0  9992
2 A0417  97.4012   0.0000 0012346  88.1000 272.1625 15.19234567 15329
line 1: EPOCH was rounded from 2026-12-31T23:59:59.999800 to 2027-01-01T00:00:00.000Z
line 1: BSTAR was rounded from 0.000999996 to 0.10000e-2
line 1: RA_OF_ASC_NODE was rounded and wrapped from 359.99997 to 0.0000
line 1: ECCENTRICITY was rounded from 0.00123456 to 0.0012346
