Room,KENNEL,ANIMAL ID,NAME,SPECIES,BREED,SEX,AGE,INTAKE,STATUS,Notes,Holds,Available,Why not,Room flagged,Report line
DOG RUN 1,D-01,A104233,BISCUIT,DOG,BEAGLE MIX,M,3Y,12/02/26,AVAILABLE,"Loves squeaky toys and long walks. Knows sit and down, and is good with children.",,yes,,no,7
DOG RUN 1,D-02,A104310,JUNO,DOG,GERMAN SHEPHERD,F,5Y,12/11/26,AVAILABLE,,,yes,,no,10
DOG RUN 1,D-03,A104377,MR PICKLES,DOG,DACHSHUND,M,11Y,12/19/26,ADOPTED,Goes home on Saturday.,,no,its status isn't available,no,11
DOG RUN 1,D-04,A104402,ROCKET,DOG,BORDER COLLIE,M,2Y,01/03/27,AVAILABLE,Very quick and very clever. Needs a fenced yard and somebody who will give him a job.,"HOLD: Bite observation until 01/13/27. Staff only, by order of Dr. Okafor.",no,on hold,no,13
CATTERY,C-01,A103998,MOCHI,CAT,SIAMESE MIX,F,8M,11/20/26,AVAILABLE,"Chatty, and likes to be held.",,yes,,no,27
CATTERY,C-02,A104415,PEPPER,CAT,DOMESTIC SH,F,4Y,01/05/27,AVAILABLE,,HOLD: Possible owner is coming on 01/09/27.,no,on hold,no,29
CATTERY,C-05,A104120,WALTER,CAT,MAINE COON,M,9Y,11/28/26,AVAILABLE,"A calm lap cat who would like a quiet home. Eats a kidney diet, and needs brushing twice a week.",,yes,,no,31
SMALL PETS,S-1,A104288,CLOVER,RABBIT,HOLLAND LOP,F,1Y,12/08/26,AVAILABLE,Litter trained.,,yes,,no,43
SMALL PETS,S-2,A104391,,HAMSTER,SYRIAN,M,6M,12/30/26,AVAILABLE,,,yes,,no,45
