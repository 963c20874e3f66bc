procedure,tray
Hernia repair,Minor
Lumpectomy,Breast
Lipoma excision,Minor
Open appendectomy,Major laparotomy
Open appendectomy,Abdominal retractors
Colectomy,Major laparotomy
Colectomy,Abdominal retractors
Colectomy,Bowel extras
Open cholecystectomy,Major laparotomy
Open cholecystectomy,Abdominal retractors
Open cholecystectomy,Gallbladder extras
