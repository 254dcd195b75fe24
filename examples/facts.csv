id,name,basis,serving_g,density_g_per_ml,energy (kcal),protein (g),sodium (mg),fiber (g)
1,Wheat flour,100 g,30,,364,10.3,2,2.7
2,Whole milk,100 ml,,1.03,64,3.3,0.044 g,zero
3,White sugar,100 g,4,,387,zero,zero,zero
4,Egg,1 serving,50,,72,6.3,142 per 100 g,zero
5,Vanilla syrup,1 serving,,,80,zero,5,unknown
