Oyster Point midden, trench A

1 is turf and sandy topsoil, 10 cm thick. 1 seals 2 and 5.
2 is the fill of 3. It is dark silt with a few burnt stones.
3, a shallow pit, cuts 4.

4 is a bank of whole oyster shell. 4 overlies 7, and 5 overlies 11.
5 is crushed mussel, east of the baulk. Perhaps 5 is the same as 4.

7 is a trampled floor. 7 is the same as 11. 1 is later than 7.
Both 9 and 12 were found on Tuesday. 9 and 12 lie under 7.

9 is loose cockle shell with fish bone. 14 lies under 9.
14 is a lens of ash and rests on 15.
12 is a hearth. 12 cuts 15.
15 is clean beach sand.
