procedure,instrument,quantity,emergency
Hernia repair,Scalpel handle 3,1,no
Hernia repair,Adson forceps,2,no
Hernia repair,Metzenbaum scissors,1,no
Hernia repair,Mayo scissors,1,no
Hernia repair,Mosquito clamp,4,no
Hernia repair,Towel clip,4,no
Hernia repair,Needle holder,2,no
Hernia repair,DeBakey forceps,2,no
Hernia repair,Army-Navy retractor,2,no
Hernia repair,Weitlaner retractor,1,no
Lumpectomy,Scalpel handle 3,1,no
Lumpectomy,Adson forceps,2,no
Lumpectomy,Metzenbaum scissors,1,no
Lumpectomy,Mayo scissors,1,no
Lumpectomy,Mosquito clamp,4,no
Lumpectomy,Towel clip,4,no
Lumpectomy,Needle holder,2,no
Lumpectomy,DeBakey forceps,2,no
Lumpectomy,Allis clamp,2,no
Lumpectomy,Skin hook,2,no
Lipoma excision,Scalpel handle 3,1,no
Lipoma excision,Adson forceps,2,no
Lipoma excision,Metzenbaum scissors,1,no
Lipoma excision,Mayo scissors,1,no
Lipoma excision,Mosquito clamp,4,no
Lipoma excision,Towel clip,4,no
Lipoma excision,Needle holder,2,no
Lipoma excision,Senn retractor,2,no
Open appendectomy,Scalpel handle 3,1,no
Open appendectomy,Adson forceps,2,no
Open appendectomy,DeBakey forceps,2,no
Open appendectomy,Metzenbaum scissors,1,no
Open appendectomy,Mayo scissors,1,no
Open appendectomy,Kelly clamp,6,no
Open appendectomy,Towel clip,4,no
Open appendectomy,Needle holder,2,no
Open appendectomy,Sponge forceps,2,no
Open appendectomy,Richardson retractor,2,no
Open appendectomy,Babcock clamp,2,no
Open appendectomy,Poole suction,1,no
Colectomy,Scalpel handle 3,1,no
Colectomy,Adson forceps,2,no
Colectomy,DeBakey forceps,2,no
Colectomy,Metzenbaum scissors,1,no
Colectomy,Mayo scissors,1,no
Colectomy,Kelly clamp,6,no
Colectomy,Towel clip,4,no
Colectomy,Needle holder,2,no
Colectomy,Sponge forceps,2,no
Colectomy,Richardson retractor,2,no
Colectomy,Kocher clamp,4,no
Colectomy,Babcock clamp,4,no
Colectomy,Doyen bowel clamp,2,no
Colectomy,Deaver retractor,2,no
Colectomy,Balfour retractor,1,no
Colectomy,Poole suction,1,no
Colectomy,Satinsky clamp,1,yes
Colectomy,Kelly clamp,2,yes
Open cholecystectomy,Scalpel handle 3,1,no
Open cholecystectomy,Adson forceps,2,no
Open cholecystectomy,DeBakey forceps,2,no
Open cholecystectomy,Metzenbaum scissors,1,no
Open cholecystectomy,Mayo scissors,1,no
Open cholecystectomy,Kelly clamp,6,no
Open cholecystectomy,Towel clip,4,no
Open cholecystectomy,Needle holder,2,no
Open cholecystectomy,Sponge forceps,2,no
Open cholecystectomy,Richardson retractor,2,no
Open cholecystectomy,Right-angle clamp,2,no
Open cholecystectomy,Deaver retractor,2,no
Open cholecystectomy,Randall stone forceps,1,no
Open cholecystectomy,Satinsky clamp,1,yes
