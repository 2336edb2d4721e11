design,delay,memory,cost
cached,20,400,30
balanced,40,200,20
lean,70,100,10
sharded,30,250,35
naive,80,300,25
batched,120,50,5
