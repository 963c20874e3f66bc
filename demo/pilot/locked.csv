kind,name
procedure,Hernia repair
procedure,Lumpectomy
procedure,Lipoma excision
