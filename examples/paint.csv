time,batch,surface,temperature
08:00,1240,11,41
08:05,1500,19.9,20
08:10,1700,22.5,22.5
08:15,,61,30
08:20,1500,25.01,20
08:25,600,12.5,20
