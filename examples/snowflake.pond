# Five couples trace a snowflake. They all crowd into the middle at once, which slows the dance.
pond 33 33 supply 16 slots 2

route snowflake 45
  at 0    16.0  1.0
  at 1.5  17.5  3.4
  at 3    18.6  8.5
  at 4.5  19.3 11.5
  at 6    22.3 11.2
  at 7.5  27.5 10.6
  at 9    30.3 11.4
  at 10.5 28.4 13.6
  at 12   23.9 16.1
  at 13.5 21.3 17.7
  at 15   22.5 20.6
  at 16.5 24.6 25.2
  at 18   24.8 28.1
  at 19.5 22.1 27.1
  at 21   18.3 23.6
  at 22.5 16.0 21.6
  at 24   13.7 23.6
  at 25.5  9.9 27.1
  at 27    7.2 28.1
  at 28.5  7.4 25.2
  at 30    9.5 20.6
  at 31.5 10.7 17.7
  at 33    8.1 16.1
  at 34.5  3.6 13.6
  at 36    1.7 11.4
  at 37.5  4.5 10.6
  at 39    9.7 11.2
  at 40.5 12.7 11.5
  at 42   13.4  8.5
  at 43.5 14.5  3.4

skater Ada  red    snowflake
skater Ben  red    snowflake ahead 2.25
skater Cleo green  snowflake ahead 9
skater Dev  green  snowflake ahead 11.25
skater Edie blue   snowflake ahead 18
skater Finn blue   snowflake ahead 20.25
skater Gus  purple snowflake ahead 27
skater Hana purple snowflake ahead 29.25
skater Ivy  orange snowflake ahead 36
skater Jo   orange snowflake ahead 38.25
