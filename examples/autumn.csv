design,delay,memory,cost
tuned,35,180,20
lean,70,100,10
mirrored,25,450,35
streamed,85,40,15
