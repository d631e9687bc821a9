Set the pump to speed 2.

Speed  Watts  Short rooms
    1    2.6  Front bedroom by 2.09 l/h, Loft by 24.7 l/h
    2    5.0  None
    3   12.2  None

Radiator       Needs  Wide open  Set to  Gets (l/h)
Hall              45        272       2    46
Lounge           150        272       5   157
Bathroom          40        126       3    60
Front bedroom     90        126       4    90
Back bedroom      70         94       4    85
Loft             110         35       6   115

Loft limits the rest, with 5.3 kPa to spare.
Its margin at the needed flows is 9.3 kPa.
  pump           +32.3 kPa
  main flow       -0.6 kPa
  riser flow      -3.8 kPa
  landing flow    -1.1 kPa
  loft flow       -4.7 kPa
  Loft            -7.1 kPa
  loft return     -4.7 kPa
  landing return  -1.1 kPa
  riser return    -3.8 kPa
  main return     -0.6 kPa
  boiler          -4.9 kPa
