camera,card,picture,time
creek,card1,IMG_9998.JPG,2026-03-01 10:00
creek,card1,out,2026-03-09 10:00
creek,card2,IMG_0004.JPG,2026-03-09 10:05
