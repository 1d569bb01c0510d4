# A made-up rig presses a steel block once. It bends by 0.03 mm under 100 gf.
travel_mm,force_gf
4.700,0
4.800,0
4.900,0
5.000,0
5.003,10
5.006,20
5.009,30
5.012,40
5.015,50
5.018,60
5.021,70
5.024,80
5.027,90
5.030,100
5.027,90
5.024,80
5.021,70
5.018,60
5.015,50
5.012,40
5.009,30
5.006,20
5.003,10
5.000,0
4.900,0
4.800,0
4.700,0
