procedure,per_year
Hernia repair,420
Lumpectomy,90
Lipoma excision,150
Open appendectomy,110
Colectomy,130
Open cholecystectomy,12
