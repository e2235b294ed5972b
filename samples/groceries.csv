id,title,price
rice,Basmati Rice 1kg,3.20
rice-twin,Basmati Rice 2 x 500g,3.20
rice-sack,Long Grain Rice 5kg (500g),2.10
pasta,Spaghetti No. 5 500g,1.45
oats,Rolled Oats 750g + 250g free,2.80
chickpeas,Chickpeas 400g (240g drained),0.95
tuna,Tuna Chunks 4 x 145g (102g drained),4.50
flour,Type 00 Flour 2 lb (907 g),3.49
cola,Cola 6 x 330ml,2.49
lemonade,7Up 2L,2.29
milk,2% Milk 1/2 gallon,2.19
juice,Orange Juice 1L,2.75
water,Sparkling Water 750ml,1.10
eggs,12 Large Free-Range Eggs,3.60
filters,"No. 4 Coffee Filters, 100 ct",2.50
towels,Kitchen Towels 6+2 rolls,7.20
tortillas,8 Tortillas,2.00
sausages,Pork Sausages 8 pack 454g,3.75
bananas,Bananas,0.30
