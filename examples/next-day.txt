ALDER CREEK ANIMAL SHELTER        KENNEL INVENTORY                    PAGE   1
PRINTED SAT 01/09/2027 07:15 AM

KENNEL ANIMAL ID NAME       SPECIES BREED            SEX AGE INTAKE   STATUS
------ --------- ---------- ------- ---------------- --- --- -------- ---------
ROOM: DOG RUN 1
D-01   A104233   BISCUIT    DOG     BEAGLE MIX       M    3Y 12/02/26 AVAILABLE
       NOTE: Loves squeaky toys and long walks. Knows sit and down, and is
             good with children.
D-02   A104310   JUNO       DOG     GERMAN SHEPHERD  F    5Y 12/11/26 ADOPTED
D-03   A104377   MR PICKLES DOG     DACHSHUND        M   11Y 12/19/26 ADOPTED
       NOTE: Goes home on Saturday.
D-04   A104402   ROCKET     DOG     BORDER COLLIE    M    2Y 01/03/27 AVAILABLE
       NOTE: Very quick and very clever. Needs a fenced yard and somebody
ALDER CREEK ANIMAL SHELTER        KENNEL INVENTORY                    PAGE   2
PRINTED SAT 01/09/2027 07:15 AM

KENNEL ANIMAL ID NAME       SPECIES BREED            SEX AGE INTAKE   STATUS
------ --------- ---------- ------- ---------------- --- --- -------- ---------
ROOM: DOG RUN 1 (CONTINUED)
             who will give him a job.
    ** HOLD: Bite observation until 01/13/27. Staff only, by order of
             Dr. Okafor.
  SUBTOTAL FOR DOG RUN 1:   4

ROOM: CATTERY
C-01   A103998   MOCHI      CAT     SIAMESE MIX      F    9M 11/20/26 AVAILABLE
       NOTE: Chatty, and likes to be held.
C-02   A104415   PEPPER     CAT     DOMESTIC SH      F    4Y 01/05/27 AVAILABLE
C-03   A104120   WALTER     CAT     MAINE COON       M    9Y 11/28/26 AVAILABLE
       NOTE: A calm lap cat who would like a quiet home. Eats a kidney
ALDER CREEK ANIMAL SHELTER        KENNEL INVENTORY                    PAGE   3
PRINTED SAT 01/09/2027 07:15 AM

KENNEL ANIMAL ID NAME       SPECIES BREED            SEX AGE INTAKE   STATUS
------ --------- ---------- ------- ---------------- --- --- -------- ---------
ROOM: CATTERY (CONTINUED)
             diet, and needs brushing twice a week.
  SUBTOTAL FOR CATTERY:   3

ROOM: SMALL PETS
S-1    A104288   CLOVER     RABBIT  HOLLAND LOP      F    1Y 12/08/26 AVAILABLE
       NOTE: Litter trained, and loves parsley.
S-2    A104391              HAMSTER SYRIAN           M    6M 12/30/26 AVAILABLE
  SUBTOTAL FOR SMALL PETS:   2

TOTAL ANIMALS IN SHELTER:   9
*** END OF REPORT ***
