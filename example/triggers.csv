mutation,word
nasal,fy
nasal,yn
nasal,ym
nasal,yng
aspirate,a
aspirate,â
aspirate,gyda
aspirate,tua
aspirate,na
aspirate,tra
aspirate,tri
aspirate,chwe
aspirate,ei
aspirate,'i
aspirate,'w
h-prothesis,ei
h-prothesis,ein
h-prothesis,eu
h-prothesis,'i
h-prothesis,'m
h-prothesis,'n
h-prothesis,'u
h-prothesis,'w
