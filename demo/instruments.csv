instrument,grams
Scalpel handle 3,25
Scalpel handle 4,30
Adson forceps,20
DeBakey forceps,35
Russian forceps,45
Metzenbaum scissors,50
Mayo scissors,70
Mosquito clamp,25
Kelly clamp,40
Kocher clamp,60
Allis clamp,45
Babcock clamp,50
Right-angle clamp,55
Satinsky clamp,75
Doyen bowel clamp,95
Towel clip,20
Needle holder,50
Sponge forceps,85
Senn retractor,20
Army-Navy retractor,75
Richardson retractor,190
Deaver retractor,240
Weitlaner retractor,110
Balfour retractor,1150
Poole suction,90
Skin hook,15
Randall stone forceps,65
Bakes dilator,25
