tray,instrument,quantity
Major laparotomy,Scalpel handle 3,2
Major laparotomy,Scalpel handle 4,2
Major laparotomy,Adson forceps,2
Major laparotomy,DeBakey forceps,4
Major laparotomy,Russian forceps,2
Major laparotomy,Metzenbaum scissors,2
Major laparotomy,Mayo scissors,2
Major laparotomy,Mosquito clamp,8
Major laparotomy,Kelly clamp,12
Major laparotomy,Kocher clamp,6
Major laparotomy,Allis clamp,6
Major laparotomy,Babcock clamp,4
Major laparotomy,Right-angle clamp,4
Major laparotomy,Satinsky clamp,1
Major laparotomy,Towel clip,8
Major laparotomy,Needle holder,4
Major laparotomy,Sponge forceps,4
Major laparotomy,Poole suction,1
Abdominal retractors,Army-Navy retractor,2
Abdominal retractors,Richardson retractor,4
Abdominal retractors,Deaver retractor,3
Abdominal retractors,Balfour retractor,1
Minor,Scalpel handle 3,2
Minor,Adson forceps,2
Minor,DeBakey forceps,2
Minor,Metzenbaum scissors,1
Minor,Mayo scissors,2
Minor,Mosquito clamp,8
Minor,Kelly clamp,6
Minor,Allis clamp,4
Minor,Towel clip,6
Minor,Needle holder,2
Minor,Senn retractor,2
Minor,Army-Navy retractor,2
Minor,Weitlaner retractor,2
Breast,Scalpel handle 3,2
Breast,Adson forceps,2
Breast,DeBakey forceps,2
Breast,Metzenbaum scissors,2
Breast,Mayo scissors,1
Breast,Mosquito clamp,6
Breast,Allis clamp,4
Breast,Towel clip,4
Breast,Needle holder,2
Breast,Senn retractor,2
Breast,Skin hook,4
Bowel extras,Doyen bowel clamp,4
Bowel extras,Babcock clamp,4
Bowel extras,Kocher clamp,2
Gallbladder extras,Randall stone forceps,4
Gallbladder extras,Bakes dilator,9
Gallbladder extras,Right-angle clamp,2
