term,weight,english
Cymru,1,Wales
cyngor,1,council
cyngor sir,4,county council
treth,2,tax
treth gyngor,6,council tax
gofal,1,care
gofal iechyd,3,health care
iechyd meddwl,8,mental health
cynllun datblygu,4,development plan
datblygu cynaliadwy,9,sustainable development
TAW,5,VAT
