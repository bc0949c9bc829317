Code,Description,Unit,Rate,Previous quantity,Quantity,Previous amount,Amount,Change,Note
CONC-010,Slab,m3,142.50,12.500,13.125,1781.25,1838.25,57.00,re-measure (email 3); priced at 12.900
CONC-020,"Pads, grid A",m3,150.00,4.250,4.250,637.50,637.50,0.00,
CONC-030,Rebar,kg,1.15,860.000,860.000,989.00,989.00,0.00,
Total CONC,,,,,,3407.75,3464.75,57.00,
JOIN-100,Door,nr,310.00,14,16,4340.00,4960.00,620.00,
Total JOIN,,,,,,4340.00,4960.00,620.00,
Total,,,,,,7747.75,8424.75,677.00,since email 1; until email 3; 0 not used; 0 with no rate; undisputed only
