Invoice   2027-000412
Airline   KL
Aircraft  PH-BXA
Tariff    Polderveld Airport 2027

Charge      Basis                                 EUR

Arrival     KL1142 from OSL
  Weight    74 t x 4.10 (certified 73,708 kg)  303.40
  Subtotal                                     303.40

Departure   KL1953 to TLL
  Weight    74 t x 5.25 (certified 73,708 kg)  388.50
  Subtotal                                     388.50

Total                                          691.90
