week,station,units,burr,spatter,scratch,drip
2025-W01,press,1170,35,0,14,0
2025-W01,weld,1160,11,34,10,0
2025-W01,paint,1140,0,0,35,43
2025-W01,pack,1130,5,0,3,0
2025-W02,press,1160,54,0,10,0
2025-W02,weld,1150,17,32,12,0
2025-W02,paint,1140,0,0,28,35
2025-W02,pack,1140,4,0,6,0
2025-W03,press,1280,57,0,19,0
2025-W03,weld,1270,13,38,8,0
2025-W03,paint,1270,0,0,32,39
2025-W03,pack,1260,2,0,8,0
2025-W04,press,1220,47,0,12,0
2025-W04,weld,1220,19,37,8,0
2025-W04,paint,1220,0,0,26,36
2025-W04,pack,1200,3,0,4,0
2025-W05,press,1260,49,0,7,0
2025-W05,weld,1250,15,46,14,0
2025-W05,paint,1240,0,0,23,45
2025-W05,pack,1230,3,0,9,0
2025-W06,press,1120,8,0,7,0
2025-W06,weld,1120,17,6,6,0
2025-W06,paint,1100,0,0,27,32
2025-W06,pack,1090,2,0,3,0
2025-W07,press,1270,8,0,10,0
2025-W07,weld,1250,8,15,10,0
2025-W07,paint,1240,0,0,13,32
2025-W07,pack,1230,6,0,34,0
2025-W08,press,1270,15,0,8,0
2025-W08,weld,1250,16,8,9,0
2025-W08,paint,1250,0,0,6,38
2025-W08,pack,1230,4,0,27,0
2025-W09,press,1170,8,0,12,0
2025-W09,weld,1160,16,14,9,0
2025-W09,paint,1150,0,0,8,39
2025-W09,pack,1130,3,0,22,0
2025-W10,press,1280,14,0,11,0
2025-W10,weld,1270,13,42,10,0
2025-W10,paint,1260,0,0,6,16
2025-W10,pack,1250,2,0,23,0
2025-W11,press,1300,18,0,15,0
2025-W11,weld,1290,13,56,15,0
2025-W11,paint,1280,0,0,9,17
2025-W11,pack,1260,2,0,28,0
2025-W12,press,1280,13,0,11,0
2025-W12,weld,1260,17,47,8,0
2025-W12,paint,1240,0,0,9,29
2025-W12,pack,1240,5,0,29,0
