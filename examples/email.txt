Here are the orbits that you asked for.

> 1 25544U 98067A 08264.51782528 -.00002182 00000-0 -11606-4 0 2927
> 1 11416U 86 50.28438588 0.00000140 67960-4 0 5293

Sorry, the second lines fell off:

2 11416 98.5105 69.3305 0012788 63.2828 296.9658 14.24899292346978
2 25544 51.6416 247.4627 0006703 130.5360 325.0288 15.72125391563537
