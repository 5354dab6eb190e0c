# Four couples circle the pond through a narrow waist, while two children spin at either end.
pond 36 20 supply 6 reach 1.5 slots 4

route promenade 32
  at 0    1.5  9.5
  at 2    3.3  4.2
  at 4    8.5  2
  at 6   13.4  4.8
  at 8   17.5  7.9
  at 10  21.6  4.8
  at 12  26.5  2
  at 14  31.7  4.2
  at 16  33.5  9.5
  at 18  31.7 14.8
  at 20  26.5 17
  at 22  21.6 14.2
  at 24  17.5 11.1
  at 26  13.4 14.2
  at 28   8.5 17
  at 30   3.3 14.8

route spin 8
  at 0   6    9.5
  at 1   6.7 11.3
  at 2   8.5 12
  at 3  10.3 11.3
  at 4  11    9.5
  at 5  10.3  7.7
  at 6   8.5  7
  at 7   6.7  7.7

skater Ada  red    promenade
skater Ben  red    promenade ahead 1.25
skater Cleo green  promenade ahead 8
skater Dev  green  promenade ahead 9.25
skater Edie blue   promenade ahead 16
skater Finn blue   promenade ahead 17.25
skater Gus  purple promenade ahead 24
skater Hana purple promenade ahead 25.25

skater Ivy  pink   spin
skater Jo   pink   spin ahead 4
skater Kit  orange spin ahead 2 shift 18 0
skater Lou  orange spin ahead 6 shift 18 0
