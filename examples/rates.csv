Code,Description,Unit,Rate
CONC-010,Slab,m3,142.5
CONC-020,"Pads, grid A",m3,150
CONC-030,Rebar,kg,1.15
JOIN-100,Door,nr,310.00
