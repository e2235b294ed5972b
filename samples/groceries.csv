id,title,price,category
rice,Basmati Rice 1kg,3.20,Pantry > Rice
rice-twin,Basmati Rice 2 x 500g,3.20,Pantry > Rice
rice-sack,Long Grain Rice 5kg (500g),2.10,Pantry > Rice
pasta,Spaghetti No. 5 500g,1.45,Pantry > Pasta
oats,Rolled Oats 750g + 250g free,2.80,Pantry > Cereal
chickpeas,Chickpeas 400g (240g drained),0.95,Pantry > Cans
tuna,Tuna Chunks 4 x 145g (102g drained),4.50,Pantry > Cans
flour,Type 00 Flour 2 lb (907 g),3.49,Pantry > Baking
cola,Cola 6 x 330ml,2.49,Drinks > Soda
lemonade,7Up 2L,2.29,Drinks > Soda
milk,2% Milk 1/2 gallon,2.19,Dairy > Milk
juice,Orange Juice 1L,2.75,Drinks > Juice
water,Sparkling Water 750ml,1.10,Drinks > Water
eggs,12 Large Free-Range Eggs,3.60,Dairy > Eggs
filters,"No. 4 Coffee Filters, 100 ct",2.50,Household > Filters
towels,Kitchen Towels 6+2 rolls,7.20,Household > Paper
tortillas,8 Tortillas,2.00,Bakery
sausages,Pork Sausages 8 pack 454g,3.75,Meat
bananas,Bananas,0.30,Fruit
