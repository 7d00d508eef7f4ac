1 25544U 98067A   08264.51782528 -.00002182  00000-0 -11606-4 0  2927
2 25544  51.6416 247.4627 0006703 130.5360 325.0288 15.72125391563537
line 3: spacing restored
line 9: spacing restored
line 4: refused: 2 different sets of values fit
  1 11416U          86 50.28438588 0.00000140  67960-4          0  5293
  1 11416U          86 50.28438588 0.00000140           67960-4 0  5293
line 8: refused: its partner on line 4 was refused
