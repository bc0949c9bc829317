Bill of quantities: 4 items, 1 conflict, 0 not used

Trade CONC
  CONC-010   13.125  m3  rev 2, from bob@site.example (email 2, 2027-01-05)
                         was 12.500 m3 at rev 1, from ann@site.example (email 1, 2027-01-04)
  CONC-020    4.250  m3  rev 1, from ann@site.example (email 1, 2027-01-04)
  CONC-030  860.000  kg  rev 1, from ann@site.example (email 1, 2027-01-04)
  Total      17.375  m3
  Total     860.000  kg

Trade JOIN
  JOIN-100  16  nr  rev 2, from cy@site.example (email 3, 2027-01-06)
                    was 14 nr at rev 1, from ann@site.example (email 1, 2027-01-04)
  Total     16  nr

Conflicts
  CONC-010 12.900 m3 rev 2 base 1, from cy@site.example (email 3, 2027-01-06)
    The figure then was 13.125 m3 at rev 2, from bob@site.example (email 2, 2027-01-05).
