# The marked rows of report.txt's sheet. The other rows could have stayed, and would be ignored.
page        1 |ALDER CREEK ANIMAL SHELTER        KENNEL INVENTORY                    PAGE   1
page        2 |PRINTED FRI 01/08/2027 07:15 AM
page        4 |KENNEL ANIMAL ID NAME       SPECIES BREED            SEX AGE INTAKE   STATUS
page        5 |------ --------- ---------- ------- ---------------- --- --- -------- ---------
room        6 |ROOM: DOG RUN 1
animal      7 |D-01   A104233   BISCUIT    DOG     BEAGLE MIX       M    3Y 12/02/26 AVAILABLE
note        8 |       NOTE: Loves squeaky toys and long walks. Knows sit and down, and is
note        9 |             good with children.
animal     11 |D-03   A104377   MR PICKLES DOG     DACHSHUND        M   11Y 12/19/26 ADOPTED
hold       22 |    ** HOLD: Bite observation until 01/13/27. Staff only, by order of
subtotal   24 |  SUBTOTAL FOR DOG RUN 1:   4
room       26 |ROOM: CATTERY
animal     27 |C-01   A103998   MOCHI      CAT     SIAMESE MIX      F    8M 11/20/26 AVAILABLE
subtotal   40 |  SUBTOTAL FOR CATTERY:   3
total      48 |TOTAL ANIMALS IN SHELTER:   9
page       49 |*** END OF REPORT ***
