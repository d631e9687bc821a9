Radiator       Needs  Wide open  Set to  Gets (l/h)
Hall              45        257       3    63
Lounge           150        257       6   193
Bathroom          40        118       3    50
Front bedroom     90        118       5   110
Back bedroom      70         88       4    70
Loft             110         32       8   113

Back bedroom is short by 0.412 l/h.
Loft limits the rest, with 0.1 kPa to spare.
  pump           +27.3 kPa
  main flow       -0.7 kPa
  riser flow      -3.6 kPa
  landing flow    -0.9 kPa
  loft flow       -4.6 kPa
  Loft            -1.9 kPa
  loft return     -4.6 kPa
  landing return  -0.9 kPa
  riser return    -3.6 kPa
  main return     -0.7 kPa
  boiler          -5.8 kPa
