Statement for HV

Reference    Aircraft  Take-off         EUR
2027-000413  PH-HXA    2027-04-06  3,273.54

Runway                               778.39
Passengers                         2,464.15
Bags                                   5.10
Parking                               25.90
Rebates                                0.00
Total                              3,273.54

Invoice   2027-000413
Airline   HV
Aircraft  PH-HXA
Noise     class C (cumulative margin 13.4 EPNdB)
Tariff    Polderveld Airport 2027

Charge         Basis                                                      EUR

Arrival        HV1142 from OSL
               landed 2027-04-06 10:05:00 CEST
  Weight       74 t x 4.10 (certified 73,708 kg)                       303.40
  Noise        class C: 12.5% of 303.40                                 37.93
  Passengers   64 local x 1.50                                          96.00
  Passengers   97 transfer x 0.00                                        0.00
  Bags         0 local x 0.85                                            0.00
  Bags         0 transfer, billed to the onward flight                   0.00
  Subtotal                                                             437.33

Departure      HV1953 to TLL
               took off 2027-04-06 17:20:00 CEST
  Weight       74 t x 5.25 (certified 73,708 kg)                       388.50
  Noise        class C: 12.5% of 388.50                                 48.56
  Passengers   88 local x 21.40                                      1,883.20
  Passengers   53 transfer x 9.15                                      484.95
  Bags         1 local x 1.90                                            1.90
  Bags         1 transfer x 3.20                                         3.20
  Subtotal                                                           2,810.31

On the ground
  Parking      1 period of 60 min x 74 t x 0.35                         25.90
               parked 412 min, first 360 min free
               2027-04-06 10:14:00 CEST to 2027-04-06 17:06:00 CEST

Total                                                                3,273.54

Statement for KL

Reference    Aircraft  Take-off          EUR
2027-000412  PH-BXA    2027-04-06   2,246.59

Runway                                778.39
Passengers                          2,464.15
Bags                                    7.25
Parking                                25.90
Rebates                            -1,029.10
Total                               2,246.59

Invoice   2027-000412
Airline   KL
Aircraft  PH-BXA
Noise     class C (cumulative margin 13.4 EPNdB)
Tariff    Polderveld Airport 2027

Charge         Basis                                                      EUR

Arrival        KL1142 from OSL
               landed 2027-04-06 08:05:00 CEST
  Weight       74 t x 4.10 (certified 73,708 kg)                       303.40
  Noise        class C: 12.5% of 303.40                                 37.93
  Passengers   64 local x 1.50                                          96.00
  Passengers   97 transfer x 0.00                                        0.00
  Bags         1 local x 0.85                                            0.85
  Bags         2 transfer, billed to the onward flight                   0.00
  Subtotal                                                             438.18

Departure      KL1953 to TLL
               took off 2027-04-06 15:20:00 CEST
  Weight       74 t x 5.25 (certified 73,708 kg)                       388.50
  Noise        class C: 12.5% of 388.50                                 48.56
  Rebate       New route TLL: 500.00 a flight, at most 437.06         -437.06
  Passengers   88 local x 21.40                                      1,883.20
  Passengers   53 transfer x 9.15                                      484.95
  Rebate       New route TLL: 25% of 2,368.15, at most 2,368.15       -592.04
  Bags         0 local x 1.90                                            0.00
  Bags         2 transfer x 3.20                                         6.40
  Bags         1 billed to a later flight                                0.00
  Subtotal                                                           1,782.51

On the ground
  Parking      1 period of 60 min x 74 t x 0.35                         25.90
               parked 412 min, first 360 min free
               2027-04-06 08:14:00 CEST to 2027-04-06 15:06:00 CEST

Total                                                                2,246.59

Unmatched bags, billed to nobody

Reference    Tag
2027-000412  0074310003

Run total  EUR 5,520.13
